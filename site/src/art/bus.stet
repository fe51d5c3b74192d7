// The bus, with its near side cut away.
import browser
import math { tau }
import ../rules/seats { Seat, seats }
import ./goods
import ./layout { floor_y, seat_x }
import ./pen { Pen, at, box, cream, disc, ink, label, line, oval, shape }

const paint = "#d9452f"
const wall = "#17565e"

const window_top = 142.0
const window_width = 132.0
const window_height = 116.0

// `openings` has how far each seat's window is open, from 0 to 1.
pub fn draw(pen: Pen, destination: Str, openings: [F64]) {
  draw_shell(pen)
  draw_destination(pen, destination)
  draw_driver(pen)
  draw_notice(pen)
  for seat in seats {
    at(pen, seat_x(seat), 0.0, () => {
      draw_window(pen, openings[seat])
      draw_seat(pen)
    })
  }
}

fn window_hole(seat: Seat) -> Text {
  left = seat_x(seat) - window_width / 2.0
  "M{left} {window_top} h{window_width} v{window_height} h{-window_width} z"
}

// The cabin is a hole in the body, and the windows are holes in the cabin's far wall.
fn draw_shell(pen: Pen) {
  cabin = "M84 104 H1040 q24 0 24 24 V{floor_y} H36 V270 L56 128 q4 -24 28 -24 z"
  windscreen = "M72 142 H138 V272 H52 z"
  shape(pen, wall, cabin + windscreen + seats.map(window_hole).join(""))
  box(pen, "#12454d", 36.0, 286.0, 1028.0, floor_y - 286.0)
  line(pen, "#f2c14e", 5.0, "M150 122 H1040")

  body =
    "M80 76 H1044 q42 0 42 42 V462 q0 18 -18 18 H32 q-18 0 -18 -18 V268 L36 116 q6 -40 44 -40 z"
  shape(pen, paint, body + cabin)
  shape(pen, cream, "M80 76 H1044 q32 0 40 24 H41 q11 -24 39 -24 z")
  box(pen, "#3a2f35", 36.0, floor_y - 8.0, 1028.0, 10.0)
  box(pen, "#f2c14e", 14.0, 448.0, 1072.0, 9.0)
  box(pen, "#ffe9a8", 8.0, 396.0, 16.0, 34.0, 7.0)
  box(pen, "#d8d3cb", 4.0, 464.0, 64.0, 18.0, 8.0)
  box(pen, "#d8d3cb", 1032.0, 464.0, 64.0, 18.0, 8.0)
}

fn draw_destination(pen: Pen, destination: Str) {
  box(pen, cream, 384.0, 48.0, 332.0, 50.0, 14.0)
  box(pen, ink, 392.0, 56.0, 316.0, 36.0, 8.0)
  label(pen, "#ffc94d", 20.0, destination.upper_ascii(), 550.0, 75.0)
}

// The pane slides up into the wall.
fn draw_window(pen: Pen, opening: F64) {
  left = -window_width / 2.0
  pane = window_height * (1.0 - 0.86 * opening)
  box(pen, "#bfe6ee77", left, window_top, window_width, pane)
  if opening < 0.3 {
    line(pen, "#ffffff88", 4.0, "M-54 184 l26 -30 M-52 198 l12 -14")
  }

  line(pen, cream, 6.0, "M{left} {window_top} h{window_width} v{window_height} H{left} z")
  line(pen, "#f2c14e", 6.0, "M{left} {window_top + pane} h{window_width}")
}

fn draw_seat(pen: Pen) {
  line(pen, "#9aa7a8", 6.0, "M-46 380 V424 M46 380 V424")
  box(pen, "#b5382a", -60.0, 276.0, 120.0, 100.0, 20.0)
  box(pen, "#d9553d", -66.0, 362.0, 132.0, 26.0, 12.0)
}

fn draw_driver(pen: Pen) {
  box(pen, "#b5382a", 122.0, 280.0, 20.0, 108.0, 9.0)
  line(pen, "#27304a", 20.0, "M108 372 H76 L70 412")
  box(pen, "#e8eef0", 84.0, 282.0, 44.0, 98.0, 20.0)
  line(pen, ink, 6.0, "M44 384 L58 326 M48 306 L70 342")
  line(pen, "#b97c54", 12.0, "M102 306 L88 332 L62 324")
  disc(pen, "#b97c54", 104.0, 256.0, 25.0)
  disc(pen, "#b97c54", 79.0, 260.0, 6.0)
  shape(pen, "#27304a", "M66 247 l14 -6 q4 -16 26 -15 q24 2 24 23 z")
  box(pen, ink, 80.0, 250.0, 18.0, 8.0, 4.0)
}

fn draw_notice(pen: Pen) {
  box(pen, cream, 966.0, 142.0, 84.0, 112.0, 8.0)
  at(pen, 1008.0, 184.0, () => {
    pen.scale(0.8, 0.8)
    goods.draw(pen, :durian)
    line(pen, paint, 6.0, "M-27 -27 a38 38 0 0 0 54 54 a38 38 0 0 0 -54 -54 l54 54")
  })

  label(pen, paint, 14.0, "NO", 1008.0, 228.0)
  label(pen, paint, 14.0, "DURIANS", 1008.0, 243.0)
}

pub fn draw_wheels(pen: Pen, traveled: F64) {
  oval(pen, "#00000044", 550.0, 516.0, 540.0, 8.0)
  for x in [190.0, 910.0] {
    at(pen, x, 478.0, () => {
      disc(pen, ink, 0.0, 0.0, 40.0)
      disc(pen, cream, 0.0, 0.0, 23.0)
      disc(pen, paint, 0.0, 0.0, 8.0)
      for bolt in 0..5 {
        angle = F64(bolt) * tau / 5.0 - traveled / 80.0
        disc(pen, "#9b8f80", 15.0 * angle.cos(), 15.0 * angle.sin(), 2.6)
      }
    })
  }
}
