// Paints a scene, from the back to the front. `clock` is in seconds, and moves what never rests.
import browser
import ../rules/seats { seats }
import ./bus
import ./cards
import ./effects
import ./fumes
import ./pen { Pen }
import ./people
import ./scene { Scene }
import ./scenery

pub fn draw(pen: Pen, scene: Scene, clock: F64) {
  scenery.draw(pen, scene.ride_number, scene.traveled)
  bus.draw(pen, scene.sign, scene.figures.map(figure => figure.window))
  bus.draw_wheels(pen, scene.traveled)
  for seat in seats { fumes.draw_cloud(pen, scene.figures[seat], seat, clock) }
  for seat in seats { people.draw_body(pen, scene.figures[seat], seat, clock) }
  for seat in seats {
    fumes.draw_stink_lines(pen, scene.figures[seat], seat, clock)
    fumes.draw_draft(pen, scene.figures[seat], seat, clock)
  }

  people.draw_conductor(pen, scene.conductor, clock)
  for card in scene.cards { cards.draw(pen, card) }
  for seat in seats { people.draw_arms(pen, scene.figures[seat], seat) }
  if scene.conductor.is_holding_card { people.draw_conductors_hands(pen, scene.conductor) }
  if scene.darkness > 0.0 { effects.draw_tunnel(pen, scene, clock) }
  if scene.has_confetti { effects.draw_confetti(pen, clock) }
  effects.draw_speech(pen, scene)
}
