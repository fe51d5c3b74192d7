// What's drawn over the whole bus: the dark of a tunnel, speech and confetti.
import browser
import ../rules/seats { seats }
import ./cards
import ./faces
import ./layout { head_y, height, seat_x, width }
import ./pen { Pen, at, box, ink, label, oval, scatter, shape }
import ./scene { Scene }
import ./scenery

const confetti_colors = ["#ffc63d", "#c6f03c", "#f28fb1", "#7cc8e8", "#ffffff"]

// All that shows is the lamps, everyone's eyes, and the cards that the viewer has a hand on.
pub fn draw_tunnel(pen: Pen, scene: Scene, clock: F64) {
  at(pen, 0.0, 0.0, () => {
    pen.global_alpha = scene.darkness
    box(pen, "#0c0a1cf2", 0.0, 0.0, width, height)
    scenery.passing(pen, scene.traveled, 260.0, _ => {
      oval(pen, "#ffb3472a", 0.0, 24.0, 62.0, 22.0)
      box(pen, "#ffc46b", -24.0, 20.0, 48.0, 7.0, 3.5)
    })

    for seat in seats {
      gaze = (3.0 * (clock * 4.0 + F64(seat) * 2.4).sin()).clamp(-1.0, 1.0)
      at(pen, seat_x(seat), head_y, () => faces.draw_eyes(pen, gaze, false))
    }

    at(pen, scene.conductor.x, 188.0, () => faces.draw_eyes(pen, scene.conductor.gaze, false))
    for card in scene.cards {
      if card.face_up > 0.0 or card.y != layout.card_y { cards.draw(pen, card) }
    }
  })
}

pub fn draw_speech(pen: Pen, scene: Scene) {
  for seat in seats {
    if scene.figures[seat].says is some(words) { draw_bubble(pen, words, seat_x(seat), 156.0) }
  }

  if scene.conductor.says is some(words) { draw_bubble(pen, words, scene.conductor.x, 108.0) }
}

fn draw_bubble(pen: Pen, words: Str, x: F64, y: F64) {
  half = 16.0 + 6.6 * F64(words.char_count())
  box(pen, "#00000030", x - half, y - 16.0, 2.0 * half + 3.0, 39.0, 18.0)
  box(pen, "#ffffff", x - half, y - 19.0, 2.0 * half, 38.0, 18.0)
  shape(pen, "#ffffff", "M{x - 9.0} {y + 18.0} l9 13 l9 -13 z")
  label(pen, ink, 20.0, words, x, y + 1.0)
}

pub fn draw_confetti(pen: Pen, clock: F64) {
  for piece in 0..60 {
    fall = (scatter(piece + 100) + clock * (0.12 + 0.1 * scatter(piece + 200))).floor_mod(1.0)
    at(pen, width * scatter(piece), (height + 20.0) * fall - 10.0, () => {
      pen.rotate(clock * 3.0 + F64(piece))
      box(pen, confetti_colors[piece % confetti_colors.size], -5.0, -3.0, 10.0, 6.0, 1.5)
    })
  }
}
