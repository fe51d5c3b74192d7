// What one passenger, or an onlooker, can tell about a ride. The rivals choose from this, and the
// page draws it.
import ./bags { Bag }
import ./ride { Leg, Ride }
import ./seats { Seat, by_seat, seat_count, seats }
import ./smell { Levels }
import ./swaps { Move, Partners }

// The seat of whoever is looking. It's none for an onlooker, who has no bag and makes no move.
pub type Viewer = Seat?

// For each seat, its bag if the viewer is sure of it.
pub type Known = [Bag?; seat_count]

const nothing_known: Known = [none; seat_count]

// One leg, without what was hidden from the viewer.
pub data Sighting {
  viewer: Viewer,
  number: Int,
  is_dark: Bool,
  moves: [Move?; seat_count],
  partners: Partners,
  smell: Levels,
  suspicion: Levels,
  searched: Seat?,
  known_before_search: Known,
  known: Known,
}

// This is for the passenger's own seat, or the one that was searched.
pub fn Sighting.bag_in(self, seat: Seat) -> Bag { @known[seat] else panic("that bag is face down") }

// How things stood when the bus pulled in, before the conductor opened anything.
pub fn Sighting.before_search(self) -> Sighting {
  Sighting { ..self, searched: none, known: @known_before_search }
}

// There's a sighting for each leg so far, starting with boarding.
pub fn seen_from(ride: Ride, viewer: Viewer) -> List<Sighting> {
  claim result.size == ride.legs.size

  // A passenger always knows their own bag, and is never wrong about another.
  claim if viewer is some(own) {
    every n in 0..result.size { result[n].known[own] is not none }
  }

  claim every n in 0..result.size { is_true_of(result[n].known, ride.legs[n]) }

  // All else that they make of a leg is the ride's own too.
  claim every n in 0..result.size { reports(result[n], ride, n, viewer) }

  // They remember just the bags that they can follow, and see the one that the conductor opens.
  claim every n in 0..result.size {
    remembers(result[n], known_before(result, n), ride.legs[n], viewer)
  }

  var sightings = List<Sighting>()
  var known = nothing_known
  for number, leg in ride.legs {
    invariant sightings.size == number and known == known_before(sightings, number)
    invariant every n in 0..number { is_true_of(sightings[n].known, ride.legs[n]) }
    invariant every n in 0..number { reports(sightings[n], ride, n, viewer) }
    invariant every n in 0..number {
      remembers(sightings[n], known_before(sightings, n), ride.legs[n], viewer)
    }

    is_dark = ride.route.is_dark(number)
    known_before_search = remember(known, leg, viewer, is_dark)
    known = known_before_search

    // Everyone sees a bag that the conductor opens.
    if leg.searched is some(seat) { known[seat] = leg.deal.bags[seat] }
    sightings.push(Sighting {
      viewer,
      number,
      is_dark,
      moves: by_seat(seat => seen_move(leg, seat, viewer, is_dark)),
      partners: by_seat(seat => seen_partner(leg, seat, viewer, is_dark)),
      smell: leg.smell,
      suspicion: leg.suspicion,
      searched: leg.searched,
      known_before_search,
      known,
    })
  }

  sightings
}

// The smell, the suspicion and the search are those of leg `n`, and so is each move and swap that
// can be made out. The other moves are blank, and the other swaps don't show.
pub spec fn reports(seen: Sighting, ride: Ride, n: Int, viewer: Viewer) -> Bool {
  require 0 <= n < ride.legs.size

  leg = ride.legs[n]
  seen.viewer == viewer
    and seen.number == n
    and seen.is_dark == ride.route.is_dark(n)
    and seen.smell == leg.smell
    and seen.suspicion == leg.suspicion
    and seen.searched == leg.searched
    and every seat in 0..seat_count {
      is_in_view = not seen.is_dark or seat == viewer
      is_felt = viewer is some(own)
        and (leg.moves[seat] == :swap(own)
          or (leg.moves[seat] == :stay and leg.moves[own] == :swap(seat)))
      is_noticed = is_in_view or is_felt or leg.moves[seat] == :window
      seen.moves[seat] == (if is_noticed { some(leg.moves[seat]) } else { none })
        and seen.partners[seat]
          == if is_in_view or is_partner(leg, seat, viewer) { leg.partners[seat] } else { seat }
    }
}

pub spec fn remembers(seen: Sighting, before: Known, leg: Leg, viewer: Viewer) -> Bool {
  every seat in 0..seat_count {
    can_follow = not seen.is_dark or is_partner(leg, seat, viewer)
    followed = if can_follow { before[leg.partners[seat]] } else { none }
    actual = some(leg.deal.bags[seat])
    seen.known_before_search[seat] == (if seat == viewer { actual } else { followed })
      and seen.known[seat]
        == if leg.searched == some(seat) { actual } else { seen.known_before_search[seat] }
  }
}

spec fn is_partner(leg: Leg, seat: Seat, viewer: Viewer) -> Bool {
  viewer is some(own) and seat == leg.partners[own]
}

pub spec fn known_before(sightings: [Sighting], n: Int) -> Known {
  require 0 <= n <= sightings.size

  if n == 0 { nothing_known } else { sightings[n - 1].known }
}

spec fn is_true_of(known: Known, leg: Leg) -> Bool {
  every seat in 0..seat_count {
    known[seat] is none or known[seat] == some(leg.deal.bags[seat])
  }
}

// A passenger follows the bags that they know through each swap. In the dark they lose track of all
// but the one that they handed over.
fn remember(before: Known, leg: Leg, viewer: Viewer, is_dark: Bool) -> Known {
  by_seat(seat => {
    if seat == viewer { return some(leg.deal.bags[seat]) }
    if is_dark and leg.partners[seat] != viewer { none } else { before[leg.partners[seat]] }
  })
}

// In the dark, a passenger can still hear a window open, feel a hand on their own bag, and feel
// that the bag they reached for is held tight. An onlooker only hears the windows.
fn seen_move(leg: Leg, seat: Seat, viewer: Viewer, is_dark: Bool) -> Move? {
  move = leg.moves[seat]
  is_noticed = match move {
    :window => true
    :swap(target) => target == viewer
    :stay => viewer is some(own) and leg.moves[own] == :swap(seat)
  }

  if not is_dark or seat == viewer or is_noticed { move } else { none }
}

fn seen_partner(leg: Leg, seat: Seat, viewer: Viewer, is_dark: Bool) -> Seat {
  partner = leg.partners[seat]
  if not is_dark or seat == viewer or partner == viewer { partner } else { seat }
}
