// Heads, each of which is centered on the origin.
import browser
import ../rules/passengers { Passenger }
import ./pen { Pen, box, disc, ink, line, oval, shape }
import ./scene { Mood }

pub fn draw(pen: Pen, passenger: Passenger, skin: Str, mood: Mood, gaze: F64, is_blinking: Bool) {
  draw_behind(pen, passenger)
  if passenger != :siti { oval(pen, skin, 0.0, 3.0, 38.0, 8.0) }
  oval(pen, skin, 0.0, 0.0, 33.0, 34.0)
  blush = if mood == :queasy { "#8fc12eaa" } else { "#e5604a44" }
  for x in [-20.0, 20.0] { oval(pen, blush, x, 13.0, 8.0, 6.0) }
  draw_eyes(pen, gaze, is_blinking or mood == :joyful)
  line(pen, ink, 2.6, brows(mood))
  draw_mouth(pen, mood)
  draw_in_front(pen, passenger)
}

pub fn draw_eyes(pen: Pen, gaze: F64, is_shut: Bool) {
  for x in [-12.0, 12.0] {
    if is_shut {
      line(pen, ink, 2.6, "M{x - 6.0} 2 q6 -6 12 0")
    } else {
      oval(pen, "#ffffff", x, 0.0, 7.5, 8.0)
      disc(pen, ink, x + 3.4 * gaze, 0.5, 3.8)
    }
  }
}

table brows(mood: Mood) -> Str {
  :calm or :joyful => "M-18 -13 q6 -3 11 -1 M18 -13 q-6 -3 -11 -1"
  :queasy or :glum => "M-19 -10 l12 -5 M19 -10 l-12 -5"
  :sly             => "M-19 -14 l13 5 M19 -14 l-13 5"
  :alarmed         => "M-18 -15 q6 -6 11 -2 M18 -15 q-6 -6 -11 -2"
}

fn draw_mouth(pen: Pen, mood: Mood) {
  match mood {
    :calm => line(pen, ink, 2.6, "M-7 19 q7 5 14 0")
    :queasy => line(pen, ink, 2.6, "M-10 21 q3 -5 7 0 t7 0 t7 0")
    :sly => line(pen, ink, 2.6, "M-8 20 q10 4 17 -4")
    :glum => line(pen, ink, 2.6, "M-8 24 q8 -8 16 0")
    :alarmed => oval(pen, "#6b1f24", 0.0, 22.0, 5.0, 6.5)
    :joyful => shape(pen, "#6b1f24", "M-12 15 h24 a12 12 0 0 1 -24 0")
  }
}

fn draw_behind(pen: Pen, passenger: Passenger) {
  match passenger {
    :mei => {
      for curl in 0..9 {
        angle = 2.85 + 0.465 * F64(curl)
        disc(pen, "#5a3550", 33.0 * angle.cos(), 31.0 * angle.sin() - 4.0, 14.0)
      }
    }
    :siti => shape(pen, "#8e6bd1", "M-40 0 a40 43 0 0 1 80 0 q2 36 -40 54 q-42 -18 -40 -54")
    else => return
  }
}

fn draw_in_front(pen: Pen, passenger: Passenger) {
  match passenger {
    :you => {
      shape(pen, "#ffc63d", "M-29 -24 q0 -26 29 -26 q29 0 29 26 z")
      shape(pen, "#f0a91f", "M-30 -28 h60 l15 13 q-45 -8 -90 0 z")
      box(pen, "#d9452f", -29.0, -33.0, 58.0, 6.0, 2.0)
    }
    :mei => {
      for x in [-18.0, 0.0, 18.0] { disc(pen, "#5a3550", x, -31.0 + x.abs() / 6.0, 12.0) }
      for x in [-35.0, 35.0] { disc(pen, "#6fe0b4", x, 15.0, 4.5) }
    }
    :raj => {
      shape(
        pen,
        "#26202a",
        "M-34 -4 q-6 -36 34 -36 q40 0 34 36 q-4 -20 -16 -22 q-22 6 -42 2 q-8 6 -10 20",
      )
      shape(pen, "#26202a", "M0 9 q12 -3 22 8 q-14 3 -22 -2 q-8 5 -22 2 q10 -11 22 -8")
    }
    :siti => shape(pen, "#a685e6", "M-35 0 a35 38 0 0 1 70 0 q-8 -22 -35 -26 q-27 4 -35 26")
    :tan => {
      for x in [-31.0, 31.0] { oval(pen, "#eeeeea", x, -11.0, 6.0, 12.0) }
      line(pen, "#6b4a26", 2.2, "M-23 -8 h20 v17 h-20 z M3 -8 h20 v17 h-20 z M-3 -2 h6")
      line(pen, "#eeeeea", 2.0, "M-10 -32 q10 -10 22 -4 M-8 -29 q10 -8 22 -3")
    }
  }
}
