// Plays out a leg. Each frame follows from the game and the time, so a leg can be skipped at any
// point. Until the ride is over, the frames show only what's in the viewer's sightings.
import ../rules/bags { Bag }
import ../rules/day { Day }
import ../rules/hidden { look_alike_to, watcher_cannot_tell }
import ../rules/passengers { Passenger }
import ../rules/route { stop_names }
import ../rules/seats { Seat, seats }
import ../rules/sightings { Sighting }
import ../rules/swaps { Move }
import ./layout { card_y, searched_card_y, seat_x }
import ./scene { Card, Figure, Scene }

pub type Act = waiting | dealing | driving | searching

// How long each act lasts. playback.stet sets its timers by these.
pub const dealing_time = 1.2s
pub const driving_time = 3.2s
pub const searching_time = 3.2s

// How far into a drive the bags set off, and how far into a search the conductor gives his verdict.
// music.stet starts its tunes by these.
pub const swap_cue = 1.6s
pub const verdict_cue = 1.9s

// A frame counts in seconds. These are the moments that several of its movements share.
const deal_end = dealing_time.float_seconds()
const drive_end = driving_time.float_seconds()
const search_end = searching_time.float_seconds()
const swap_start = swap_cue.float_seconds()
const swap_end = 2.4
const flip_start = 1.6
const flip_end = verdict_cue.float_seconds()

// Halfway through its flip, a searched card is edge on, and its face begins to show.
pub const bag_turned_over = (flip_start + flip_end) / 2.0

// `time` is the seconds since the act began.
pub fn frame(day: Day, sightings: [Sighting], act: Act, time: F64) -> Scene {
  latest = sightings[sightings.size - 1]
  match act {
    :dealing => dealing(day, latest, time)
    :driving => driving(day, sightings[sightings.size - 2], latest.before_search(), time)
    :searching => searching(day, latest, time)
    :waiting => if day.is_riding() { scene.waiting(day, latest) } else { ending(day, latest, time) }
  }
}

// Until the ride's ending is shown, every frame is the same on two days that look alike.
pub proof fn frame_cannot_tell(a: Day, b: Day, watcher: Passenger?, act: Act, time: F64) {
  require look_alike_to(a, b, watcher) and (act != :waiting or a.is_riding())
  claim if frame(a, a.seen_by(watcher), act, time) returns in_a {
    if frame(b, b.seen_by(watcher), act, time) returns in_b { identical(in_a, in_b) }
  }

  watcher_cannot_tell(a, b, watcher)
}

// Whether two lists of sightings agree in all but what the latest search found.
pub spec fn agree_until_search(a: [Sighting], b: [Sighting]) -> Bool {
  a.size == b.size
    and a.size >= 2
    and a[..a.size - 1] == b[..b.size - 1]
    and a[a.size - 1].searched == b[b.size - 1].searched
    and a[a.size - 1].before_search() == b[b.size - 1].before_search()
}

// Until a searched bag is turned over, no frame gives away what's in it, or whether the ride goes
// on.
pub proof fn frame_cannot_foretell(
  a: Day,
  b: Day,
  sightings_in_a: [Sighting],
  sightings_in_b: [Sighting],
  act: Act,
  time: F64,
) {
  require a.ride_number == b.ride_number and agree_until_search(sightings_in_a, sightings_in_b)
  require act == :driving or (act == :searching and time < bag_turned_over)
  claim if frame(a, sightings_in_a, act, time) returns in_a {
    if frame(b, sightings_in_b, act, time) returns in_b { identical(in_a, in_b) }
  }
}

// This eases from 0 to 1 between two times.
fn ramp(time: F64, from: F64, to: F64) -> F64 {
  part = ((time - from) / (to - from)).clamp(0.0, 1.0)
  part * part * (3.0 - 2.0 * part)
}

fn mix(from: F64, to: F64, part: F64) -> F64 { from + (to - from) * part }

// The cards fly in from the back door, one after another, and the smell follows them.
fn dealing(day: Day, seen: Sighting, time: F64) -> Scene {
  var now = scene.waiting(day, seen)
  for seat in seats {
    flight = ramp(time, 0.1 * F64(seat), 0.1 * F64(seat) + 0.45)
    edit card = now.cards[seat]
    card.x = mix(layout.width + 60.0, card.x, flight)
    card.tilt = 3.0 * (1.0 - flight)
    card.face_up *= ramp(time, 0.85, deal_end)
    if time < 1.0 { card.bag = none }
    now.figures[seat].smell *= ramp(time, 0.6, deal_end)
  }

  now
}

// The windows open and the smell drifts first, and then the bags change hands.
fn driving(day: Day, before: Sighting, after: Sighting, time: F64) -> Scene {
  (start, end) = (scene.waiting(day, before), scene.waiting(day, after))
  var now = if time < swap_end { start } else { end }
  now.sign = "Next: {stop_names[after.number]}"
  now.traveled = mix(start.traveled, end.traveled, ramp(time, 0.0, drive_end))
  if after.is_dark { now.darkness = ramp(time, 0.0, 0.3) - ramp(time, 2.8, 3.1) }
  now.conductor.x = mix(start.conductor.x, end.conductor.x, ramp(time, 2.2, drive_end))
  for seat in seats {
    now.figures[seat].smell =
      mix(start.figures[seat].smell, end.figures[seat].smell, ramp(time, 0.4, 1.4))
    if 0.2 < time < 3.0 { pose(edit now.figures[seat], after, seat, time) }
    if after.partners[seat] != seat {
      now.cards[seat] = passed(start.cards[after.partners[seat]], end.cards[seat], time)
    }
  }

  now
}

// Shows a passenger making their move, as far as it was seen.
fn pose(edit figure: Figure, seen: Sighting, seat: Seat, time: F64) {
  is_talking = 1.4 < time < 2.8
  partner = seen.partners[seat]
  match seen.moves[seat] {
    some(:stay) => {
      figure.pose = :clinging
      if is_talking and seen.moves.has(some(Move.swap(seat))) { figure.says = "Mine!" }
    }
    some(:window) => {
      figure.pose = :airing
      figure.window = ramp(time, 0.2, 0.6) - ramp(time, 2.6, 3.0)
    }
    some(:swap(target)) => {
      stretch = ramp(time, 0.8, 1.4) - ramp(time, swap_start, swap_end)
      figure.gaze = F64(target - seat).sign()
      figure.mood = if partner != target and time > swap_start { :glum } else { :sly }
      if stretch > 0.0 {
        figure.pose = :reaching(
          mix(seat_x(seat), seat_x(target), stretch) + figure.gaze * mix(39.0, -39.0, stretch)
        )
      }
    }
    none => return
  }

  if is_talking and partner != seat and seen.moves[seat] != :swap(partner) {
    figure.mood = :alarmed
    figure.says = "Hey!"
  }
}

// A card is turned face down, crosses the bus, and is turned up if it has come to the viewer. The
// two cards in a swap pass above and below each other.
fn passed(from: Card, to: Card, time: F64) -> Card {
  part = ramp(time, swap_start, swap_end)
  arc = 4.0 * part * (1.0 - part)
  Card {
    x: mix(from.x, to.x, part),
    y: card_y + arc * if to.x > from.x { -80.0 } else { 36.0 },
    tilt: 0.3 * arc * (to.x - from.x).sign(),
    bag: if part < 1.0 { from.bag } else { to.bag },
    face_up: from.face_up * (1.0 - ramp(time, 1.3, swap_start))
      + to.face_up * ramp(time, swap_end, 2.8),
  }
}

// The conductor takes the suspect's card, makes everyone wait, and turns it over.
fn searching(day: Day, seen: Sighting, time: F64) -> Scene {
  seat = seen.searched else panic("only a check has a search")
  found: Bag? = if time < bag_turned_over { none } else { seen.bag_in(seat) }
  search_of(scene.waiting(day, seen.before_search()), seat, found, time)
}

// `found` is none until the card has been turned over.
fn search_of(take now: Scene, seat: Seat, found: Bag?, time: F64) -> Scene {
  handed_back = if found is some(:durian) { 0.0 } else { ramp(time, 2.8, search_end) }
  taken = ramp(time, 0.5, 1.0) - handed_back

  edit card = now.cards[seat]
  card.x = mix(card.x, now.conductor.x, taken)
  card.y = mix(card_y, searched_card_y, taken)
  card.face_up = max(card.face_up, ramp(time, flip_start, flip_end) - handed_back)
  if found is not none { card.bag = found }

  now.conductor.is_holding_card = taken > 0.95
  now.conductor.says = "Bag check!"
  now.figures[seat].mood = :alarmed
  if found is some(bag) and time >= flip_end {
    now.conductor.says = verdict(bag)
    if bag != :durian { now.figures[seat].mood = :sly }
  }

  now
}

fn verdict(bag: Bag) -> Text {
  if bag == :durian { "Aha! Confiscated!" } else { "Hmph. Only {bag.label}." }
}

// Every card is turned up, and the durian is held high by whoever ended up with it.
fn ending(day: Day, seen: Sighting, time: F64) -> Scene {
  var now = scene.waiting(day, seen)
  for seat in seats {
    edit card = now.cards[seat]
    card.bag = day.ride.latest().deal.bags[seat]
    card.face_up = max(card.face_up, ramp(time, 0.0, 0.4))
  }

  match day.ride.fate() {
    :confiscated(seat) => {
      now.cards[seat] = Card { x: now.conductor.x, y: searched_card_y, bag: :durian, face_up: 1.0 }
      now.conductor.is_holding_card = true
      now.conductor.says = verdict(:durian)
      now.figures[seat].mood = :glum
    }
    :carried_off(seat) => {
      now.cards[seat].y = mix(card_y, 150.0, ramp(time, 0.3, 0.8))
      for other in seats { now.figures[other].gaze = F64(seat - other).clamp(-1.0, 1.0) }
      now.figures[seat].mood = :joyful
      now.figures[seat].pose = :cheering
      now.has_confetti = day.is_player_in(seat)
    }
    :aboard => panic("the ride isn't over")
  }

  now
}
