// The passengers' bodies, and the conductor. `clock` is in seconds, and keeps them all fidgeting.
import browser
import math { tau }
import ../rules/passengers { Passenger }
import ../rules/seats { Seat }
import ./faces
import ./layout { head_y, seat_x }
import ./pen { Pen, at, box, disc, ink, line, oval, shape }
import ./scene { Conductor, Figure }

const conductors_skin = "#c68a5c"
const uniform = "#232f55"

data Outfit { skin: Str, top: Str, trousers: Str }

table outfit(passenger: Passenger) -> Outfit {
  :you  => Outfit { skin: "#e8b48a", top: "#ffc63d", trousers: "#3d6fb5" }
  :mei  => Outfit { skin: "#f3cba5", top: "#f28fb1", trousers: "#5a3550" }
  :raj  => Outfit { skin: "#a86c45", top: "#7cc8e8", trousers: "#d9c9a3" }
  :siti => Outfit { skin: "#cf9668", top: "#c9b5f2", trousers: "#34305a" }
  :tan  => Outfit { skin: "#ecc39c", top: "#f4f1e6", trousers: "#7d7468" }
}

pub fn draw_body(pen: Pen, figure: Figure, seat: Seat, clock: F64) {
  Outfit { skin, top, trousers } = outfit(figure.passenger)
  at(pen, seat_x(seat), 0.0, () => {
    for x in [-19.0, 19.0] {
      line(pen, trousers, 26.0, "M{x} 372 V408")
      oval(pen, ink, x * 1.15, 420.0, 17.0, 8.0)
    }

    box(pen, top, -43.0, 268.0, 86.0, 106.0, 30.0)
    at(pen, 0.0, head_y + 1.5 * (clock * 1.7 + F64(seat) * 2.0).sin(), () => {
      pen.rotate(0.05 * figure.gaze)
      is_blinking = (clock + 1.0 + F64(seat) * 0.83).floor_mod(4.6) < 0.12
      faces.draw(pen, figure.passenger, skin, figure.mood, figure.gaze, is_blinking)
    })
  })
}

// The arms go over the cards, so they're drawn apart from the body.
pub fn draw_arms(pen: Pen, figure: Figure, seat: Seat) {
  clothes = outfit(figure.passenger)
  at(pen, seat_x(seat), 0.0, () => {
    for side in [-1.0, 1.0] {
      (elbow, hand) = match figure.pose {
        :clinging => ((side * 70.0, 378.0), (side * -16.0, 372.0 + side * 8.0))
        :airing if side > 0.0 => ((72.0, 262.0), (50.0, 258.0 - 96.0 * figure.window))
        :cheering => ((side * 74.0, 240.0), (side * 38.0, 176.0))
        :reaching(x) if (x - seat_x(seat)) * side > 0.0 => {
          reach = x - seat_x(seat)
          ((side * 20.0 + reach / 2.0, 330.0 + reach.abs() / 5.0), (reach, 346.0))
        }
        else => ((side * 64.0, 336.0), (side * 39.0, 350.0))
      }

      arm = "M{side * 38.0} 290 Q{elbow.0} {elbow.1} {hand.0} {hand.1}"
      line(pen, "#00000030", 18.0, arm)
      line(pen, clothes.top, 15.0, arm)
      disc(pen, clothes.skin, hand.0, hand.1, 9.5)
    }
  })
}

pub fn draw_conductor(pen: Pen, conductor: Conductor, clock: F64) {
  // His legs swing as his place changes, so they're still when he is.
  stride = 12.0 * ((conductor.x - seat_x(0)) / layout.seat_width * tau).sin()
  at(pen, conductor.x, 0.0, () => {
    for side in [-1.0, 1.0] {
      foot = side * (10.0 + stride)
      line(pen, "#1a2340", 18.0, "M{side * 10.0} 330 L{foot} 424")
      oval(pen, ink, foot + 4.0 * conductor.gaze, 434.0, 15.0, 7.0)
    }

    box(pen, "#8fa0d0", -26.0, 213.0, 52.0, 132.0, 19.0)
    box(pen, uniform, -24.0, 215.0, 48.0, 128.0, 17.0)
    shape(pen, "#ffffff", "M-10 216 h20 l-10 20 z")
    for y in [248.0, 268.0, 288.0] { disc(pen, "#f2c14e", 0.0, y, 3.0) }
    line(pen, "#8a5a26", 5.0, "M-20 224 L18 312")
    box(pen, "#b9c2c6", 2.0, 304.0, 26.0, 24.0, 5.0)
    at(pen, 5.0 * conductor.gaze, 188.0, () => draw_conductors_head(pen, conductor.gaze, clock))
  })
}

pub fn draw_conductors_hands(pen: Pen, conductor: Conductor) {
  for side in [-1.0, 1.0] {
    disc(pen, conductors_skin, conductor.x + side * 38.0, layout.searched_card_y + 8.0, 9.5)
  }
}

fn draw_conductors_head(pen: Pen, gaze: F64, clock: F64) {
  pen.rotate(0.12 * gaze)
  oval(pen, conductors_skin, 0.0, 0.0, 28.0, 31.0)
  faces.draw_eyes(pen, gaze, false)
  line(pen, ink, 3.4, "M-20 -11 l15 5 M20 -11 l-15 5")
  shape(pen, "#dcdcd6", "M0 13 q16 -2 25 12 q-16 2 -25 -4 q-9 6 -25 4 q9 -14 25 -12")
  twitch = max((clock * 9.0).sin(), 0.0) * max((clock * 1.3).sin(), 0.0)
  oval(pen, "#b56c48", 11.0 * gaze, 10.0 - 2.0 * twitch, 12.0 + 2.0 * twitch, 8.0)
  shape(pen, uniform, "M-28 -19 l-7 -20 q35 -18 70 0 l-7 20 z")
  box(pen, "#f2c14e", -28.0, -24.0, 56.0, 5.0)
  oval(pen, ink, 6.0 * gaze, -17.0, 31.0, 4.5)
  disc(pen, "#f2c14e", 0.0, -35.0, 5.5)
}
