// Everything that one frame shows, as plain values. The other files in art/ only paint it.
import ../rules/bags { Bag }
import ../rules/conductor
import ../rules/day { Day, RideNumber }
import ../rules/passengers { Passenger }
import ../rules/route { stop_names }
import ../rules/seats { Seat, seats }
import ../rules/sightings { Sighting }
import ./layout { card_y, seat_x }

pub type Mood = calm | queasy | sly | alarmed | glum | joyful

// A passenger who is reaching has one hand at that x.
pub type Pose = holding | clinging | airing | cheering | reaching(F64)

pub data Figure {
  passenger: Passenger,
  smell: F64,
  mood: Mood,
  gaze: F64,  // This goes from -1 for the front of the bus to 1 for the back.
  pose: Pose = :holding,
  window: F64 = 0.0,  // This goes from 0 for shut to 1 for open.
  says: Text? = none,
}

// `bag` is none unless the viewer knows it. A card that they know but that's face down gets a tag.
pub data Card { x: F64, y: F64 = card_y, tilt: F64 = 0.0, bag: Bag?, face_up: F64 }

pub data Conductor { x: F64, gaze: F64, says: Text? = none, is_holding_card: Bool = false }

// `figures` and `cards` have an item for each seat.
pub data Scene {
  ride_number: RideNumber,
  sign: Text,
  traveled: F64,
  darkness: F64 = 0.0,
  has_confetti: Bool = false,
  figures: List<Figure>,
  cards: List<Card>,
  conductor: Conductor,
}

const leg_length = 1500.0

// The bus as it waits at a stop, as far as the viewer can tell.
pub fn waiting(day: Day, seen: Sighting) -> Scene {
  claim result.figures.size == seats.size and result.cards.size == seats.size
  claim every seat in seats {
    result.figures[seat].smell == F64(seen.smell[seat])
      and result.cards[seat].bag == seen.known[seat]
  }

  // Only the viewer's own card is face up.
  claim every seat in seats {
    result.cards[seat].face_up == if seen.viewer == some(seat) { 1.0 } else { 0.0 }
  }

  suspect = conductor.likeliest(seen.suspicion)
  Scene {
    ride_number: day.ride_number,
    sign: stop_names[seen.number],
    traveled: leg_length * F64(seen.number + 7 * day.ride_number),
    figures: seats.map(seat => seated(day.passenger_in(seat), seen.smell[seat], suspect - seat)),
    cards: seats.map(seat => Card {
      x: seat_x(seat),
      bag: seen.known[seat],
      face_up: if seat == seen.viewer { 1.0 } else { 0.0 },
    }),
    conductor: standing_by(suspect),
  }
}

// Everyone eyes the suspect, who is `to_suspect` seats further back.
fn seated(passenger: Passenger, smell: Int, to_suspect: Int) -> Figure {
  claim result.smell == F64(smell)

  Figure {
    passenger,
    smell: F64(smell),
    mood: if smell >= 40 { :queasy } else { :calm },
    gaze: F64(to_suspect).clamp(-1.0, 1.0),
  }
}

// Shows the viewer sizing up another passenger's bag.
pub fn Scene.aim(edit self, from: Seat, to: Seat) {
  side = F64(to - from).sign()
  @figures[from].mood = :sly
  @figures[from].gaze = side
  @figures[from].pose = :reaching(seat_x(from) + 76.0 * side)
  @cards[to].y -= 8.0
  @cards[to].tilt = -0.1 * side
}

// The conductor hovers by whoever he suspects, on the side that's nearer the middle of the bus.
fn standing_by(seat: Seat) -> Conductor {
  side = if seat < 3 { 1.0 } else { -1.0 }
  Conductor { x: seat_x(seat) + side * layout.seat_width / 2.0, gaze: -side }
}
