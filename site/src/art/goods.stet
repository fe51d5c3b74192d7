// The goods that are on the shopping cards.
import browser
import math { tau }
import ../rules/bags { Bag }
import ./pen { Pen, disc, line, oval, shape }

// Each picture is about 60 units across, and is centered on the origin.
pub fn draw(pen: Pen, bag: Bag) {
  match bag {
    :durian => draw_durian(pen)
    :mangosteens => draw_mangosteens(pen)
    :buns => draw_buns(pen)
    :bananas => draw_bananas(pen)
    :leeks => draw_leeks(pen)
  }
}

fn draw_durian(pen: Pen) {
  line(pen, "#7a5230", 5.0, "M0 -22 q0 -8 5 -11")
  spikes = List.filled_by(36, point => {
    angle = F64(point) * tau / 36.0
    reach = if point % 2 == 0 { 28.0 } else { 21.5 }
    "{0.92 * reach * angle.cos()} {2.0 + reach * angle.sin()}"
  })

  shape(pen, "#6f8f24", "M{spikes.join(" L")} z")
  oval(pen, "#94b234", -1.0, 1.0, 18.0, 20.0)
  shape(pen, "#fff3c9", "M5 -16 q19 18 0 37 q-12 -18 0 -37")
  oval(pen, "#f7c531", 6.5, 2.5, 5.0, 12.0)
  line(pen, "#5c7a1c", 1.8, "M-13 -6 l3 -4 l3 4 M-16 4 l3 -4 l3 4 M-12 13 l3 -4 l3 4")
}

fn draw_mangosteens(pen: Pen) {
  disc(pen, "#5b2450", -8.0, -4.0, 17.0)
  for x in [-16.0, -8.0, 0.0] { oval(pen, "#76a53c", x, -18.0, 6.0, 4.5) }
  line(pen, "#567d28", 4.0, "M-8 -20 l2 -7")
  disc(pen, "#8e3563", 10.0, 11.0, 16.0)
  for segment in 0..5 {
    angle = F64(segment) * tau / 5.0
    disc(pen, "#fffdf5", 10.0 + 6.5 * angle.cos(), 11.0 + 6.5 * angle.sin(), 4.6)
  }
}

fn draw_buns(pen: Pen) {
  for x in [-11.0, 11.0] {
    bun = "M{x - 15.0} 8 q-1 -18 15 -26 q16 8 15 26 z"
    shape(pen, "#ffffff", bun)
    line(pen, "#c9ab82", 1.8, "{bun} M{x} -17 l-6 10 M{x} -17 l6 10")
    disc(pen, "#d9452f", x, -3.0, 2.0)
  }

  shape(pen, "#c98f45", "M-28 5 h56 v13 q0 5 -5 5 h-46 q-5 0 -5 -5 z")
  line(pen, "#9c6628", 2.0, "M-26 14 h52")
}

fn draw_bananas(pen: Pen) {
  for banana in ["M14 -22 q-8 26 -40 22 q30 22 44 -20 z", "M14 -22 q2 32 -32 40 q42 6 36 -38 z"] {
    shape(pen, "#f9cf3a", banana)
    line(pen, "#c29216", 1.8, banana)
  }

  line(pen, "#6b4a26", 6.0, "M16 -21 l1 -5")
}

fn draw_leeks(pen: Pen) {
  for x in [-8.0, 8.0] {
    line(pen, "#3f8f4a", 5.5, "M{x} 0 l-5 -24 M{x} 0 l9 -22 M{x} 0 l2 -26")
    line(pen, "#9fbf7a", 10.0, "M{x} 0 l-3 21")
    line(pen, "#f4fae6", 7.0, "M{x - 0.5} 4 l-2.5 17")
  }

  line(pen, "#d9452f", 3.0, "M-15 6 h28")
}
