// The smell. It's drawn from each seat's total alone, so its shape says nothing about its source.
import browser
import ../rules/seats { Seat }
import ./layout { seat_x }
import ./pen { Pen, at, disc, line, scatter }
import ./scene { Figure }

const lime = "#c6f03c"

// A cloud billows up round the seat, and is larger and thicker for more smell.
pub fn draw_cloud(pen: Pen, figure: Figure, seat: Seat, clock: F64) {
  strength = (figure.smell / 110.0).clamp(0.0, 1.0).sqrt()
  at(pen, seat_x(seat), 0.0, () => {
    for puff in 0..18 {
      rise = (clock * 0.07 + F64(puff) / 18.0).floor_mod(1.0)
      side = if puff % 2 == 0 { -1.0 } else { 1.0 }
      x = side * (22.0 + 30.0 * scatter(puff + 18 * seat)) + 6.0 * (clock + F64(puff)).sin()
      pen.global_alpha = 0.62 * strength * min(1.0, 5.0 * rise * (1.0 - rise))
      disc(pen, lime, x, 410.0 - rise * (110.0 + 170.0 * strength), 12.0 + 24.0 * strength)
    }
  })
}

// There's a wavy line over the seat for each 20 of smell.
pub fn draw_stink_lines(pen: Pen, figure: Figure, seat: Seat, clock: F64) {
  at(pen, seat_x(seat), 0.0, () => {
    for index, x in [-22.0, 22.0, -46.0, 46.0, 0.0] {
      rise = (clock * 0.45 + F64(index) * 0.37).floor_mod(1.0)
      presence = (figure.smell / 20.0 - F64(index)).clamp(0.0, 1.0)
      pen.global_alpha = presence * min(1.0, 7.0 * rise * (1.0 - rise))
      wave = "M{x} {192.0 + x.abs() * 0.5 - 26.0 * rise} q-9 -8 0 -16 t0 -16 t0 -16"
      line(pen, "#4c6b12", 8.0, wave)
      line(pen, lime, 4.5, wave)
    }
  })
}

// Air streams out of an open window.
pub fn draw_draft(pen: Pen, figure: Figure, seat: Seat, clock: F64) {
  at(pen, seat_x(seat), 0.0, () => {
    for index, y in [160.0, 178.0, 196.0] {
      run = (clock * 1.6 + F64(index) * 0.4).floor_mod(1.0)
      pen.global_alpha = figure.window * 4.0 * run * (1.0 - run)
      line(pen, "#ffffff", 4.0, "M{-62.0 + 70.0 * run} {y} h40 a7 7 0 1 0 -6 -10")
    }
  })
}
