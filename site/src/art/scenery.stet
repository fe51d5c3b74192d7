// What's outside the bus. `traveled` is how far the road has gone by.
import browser
import ../rules/day { RideNumber }
import ./layout { height, width }
import ./pen { Pen, at, box, disc, line, oval, scatter, shape }

// The day wears on from one ride to the next.
table Hour  | high: Str | low: Str  | sun: Str  | hills: Str | leaves: Str {
  dawn      | "#f7b9a0" | "#ffeec2" | "#fff8dd" | "#c9b3a8"  | "#5c8f72"
  morning   | "#7cc8e8" | "#e2f6ee" | "#fffbe0" | "#9ccfc0"  | "#3f9470"
  noon      | "#4fb0e6" | "#c8ecf6" | "#ffffff" | "#86c2b4"  | "#2f8a62"
  afternoon | "#f2a65a" | "#ffe6a3" | "#fff3c4" | "#c9a077"  | "#5b7d4f"
  dusk      | "#4b3f86" | "#f79a7b" | "#ffe2b0" | "#7a5c8c"  | "#33405c"
}

const house_colors = ["#f4c6a8", "#f6e3a1", "#b9dfd6", "#e9b4bd", "#c4cdea"]

pub fn draw(pen: Pen, ride_number: RideNumber, traveled: F64) {
  hour = Hour.all[ride_number - 1]
  sky = pen.create_linear_gradient(0, 0, 0, 280)
  sky.add_color_stop(0, hour.high)
  sky.add_color_stop(1, hour.low)
  pen.fill_style = sky
  pen.fill_rect(0, 0, width, height)
  disc(pen, hour.sun, 200.0 * F64(ride_number) - 60.0, 38.0, 24.0)

  passing(pen, traveled * 0.04, 380.0, n => cloud(pen, n))
  passing(
    pen,
    traveled * 0.1,
    300.0,
    n => oval(pen, hour.hills, 0.0, 330.0, 260.0, 110.0 + 50.0 * scatter(n)),
  )
  passing(pen, traveled * 0.35, 170.0, n => house(pen, n))
  passing(pen, traveled * 0.6, 290.0, n => palm(pen, hour, n))

  box(pen, hour.leaves, 0.0, 400.0, width, 80.0)
  box(pen, "#4a4550", 0.0, 468.0, width, height - 468.0)
  passing(pen, traveled, 180.0, _ => box(pen, "#e9dfc6", 0.0, 527.0, 84.0, 5.0, 2.5))
}

// Draws an endless row of things that slides to the right. Each is given its number in the row.
pub fn passing(pen: Pen, traveled: F64, spacing: F64, draw_one: fn(Int)) {
  gone_by = (traveled / spacing).floor().to_int_clamped(0, 1_000_000)
  for place in -1..(width / spacing).to_int_clamped(0, 100) + 2 {
    x = F64(place) * spacing + traveled.floor_mod(spacing)
    at(pen, x, 0.0, () => draw_one(place - gone_by))
  }
}

fn cloud(pen: Pen, n: Int) {
  y = 22.0 + 26.0 * scatter(n)
  shape(
    pen,
    "#ffffff99",
    "M-50 {y + 12.0} a13 13 0 0 1 14 -18 a21 21 0 0 1 40 -4 a16 16 0 0 1 28 22 z",
  )
}

fn house(pen: Pen, n: Int) {
  if scatter(n * 3) < 0.3 { return }
  top = 196.0 + 34.0 * scatter(n)
  box(pen, house_colors[n.floor_mod(house_colors.size)], -52.0, top, 104.0, 220.0)
  shape(pen, "#c2664c", "M-62 {top} l18 -20 h88 l18 20 z")
  for x in [-36.0, -9.0, 18.0] { box(pen, "#5d7f8a", x, top + 14.0, 18.0, 28.0, 6.0) }
}

fn palm(pen: Pen, hour: Hour, n: Int) {
  top = 34.0 + 130.0 * scatter(n * 7)
  line(pen, "#8a6a4e", 9.0, "M-24 420 Q-22 {top + 90.0} 0 {top}")
  at(pen, 0.0, top, () => {
    for turn in [-0.5, 0.1, 0.7] {
      for side in [-1.0, 1.0] {
        pen.save()
        pen.scale(side, 1)
        pen.rotate(turn)
        shape(pen, hour.leaves, "M0 0 Q34 -26 68 8 Q34 -4 0 0")
        pen.restore()
      }
    }
  })
}
