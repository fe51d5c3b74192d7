// What stays hidden. These proofs compare two rides, or two days, and nothing here runs.
import random
import ./day { Day }
import ./passengers { Passenger }
import ./ride { Leg, Ride }
import ./seats { Seat, seat_count }
import ./sightings { Sighting, Viewer, known_before, remembers, reports, seen_from }
import ./swaps { Move }

// Whether two rides differ only in what `viewer` can't see. That's the bags that weren't in their
// hands or searched, and what the others did in a tunnel.
pub spec fn look_alike(a: Ride, b: Ride, viewer: Viewer) -> Bool {
  a.route == b.route and a.legs.size == b.legs.size and every n in 0..a.legs.size {
    legs_look_alike(a.legs[n], b.legs[n], viewer, a.route.is_dark(n))
  }
}

spec fn legs_look_alike(a: Leg, b: Leg, viewer: Viewer, is_dark: Bool) -> Bool {
  a.smell == b.smell
    and (if viewer is some(own) { a.deal.bags[own] == b.deal.bags[own] })
    and (if a.searched is some(seat) { a.deal.bags[seat] == b.deal.bags[seat] })
    and if is_dark {
      sound_alike(a, b) and if viewer is some(own) { feel_alike(a, b, own) }
    } else {
      a.moves == b.moves
    }
}

// In the dark, anyone can hear a window open.
spec fn sound_alike(a: Leg, b: Leg) -> Bool {
  every seat in 0..seat_count { (a.moves[seat] == :window) == (b.moves[seat] == :window) }
}

// Beyond that, a passenger has only their own move and swap, a hand on their bag, and whether the
// bag that they reach for is held tight.
spec fn feel_alike(a: Leg, b: Leg, viewer: Seat) -> Bool {
  a.moves[viewer] == b.moves[viewer]
    and a.partners[viewer] == b.partners[viewer]
    and every seat in 0..seat_count {
      (a.moves[seat] == :swap(viewer)) == (b.moves[seat] == :swap(viewer))
        and if a.moves[viewer] == :swap(seat) {
          (a.moves[seat] == :stay) == (b.moves[seat] == :stay)
        }
    }
}

// Whatever is in the bags, and whatever was done in the dark, the same smell and the same swaps in
// the light make the conductor suspect and search the same seats.
pub proof fn conductor_cannot_tell(a: Ride, b: Ride, n: Int) {
  require a.route == b.route and 0 <= n < a.legs.size and n < b.legs.size
  require every leg in 0..=n {
    a.legs[leg].smell == b.legs[leg].smell
      and (a.route.is_dark(leg) or a.legs[leg].partners == b.legs[leg].partners)
  }

  claim a.legs[n].suspicion == b.legs[n].suspicion and a.legs[n].searched == b.legs[n].searched

  if n > 0 { conductor_cannot_tell(a, b, n - 1) }
}

// A viewer's sightings give away nothing that they can't see.
pub proof fn viewer_cannot_tell(a: Ride, b: Ride, viewer: Viewer) {
  require look_alike(a, b, viewer)
  claim seen_from(a, viewer) == seen_from(b, viewer)

  prove every n in 0..a.legs.size { seen_from(a, viewer)[n] == seen_from(b, viewer)[n] } by {
    same_sighting(a, b, viewer, seen_from(a, viewer), seen_from(b, viewer), n)
  }
}

// An onlooker's sightings tell no passenger anything that their own don't.
pub proof fn onlooker_knows_no_more(a: Ride, b: Ride, seat: Seat) {
  require look_alike(a, b, seat)
  claim look_alike(a, b, none) and seen_from(a, none) == seen_from(b, none)

  viewer_cannot_tell(a, b, none)
}

proof fn same_sighting(
  a: Ride,
  b: Ride,
  viewer: Viewer,
  in_a: [Sighting],
  in_b: [Sighting],
  n: Int,
) {
  require look_alike(a, b, viewer) and 0 <= n < a.legs.size
  require are_sightings_of(in_a, a, viewer) and are_sightings_of(in_b, b, viewer)
  claim in_a[n] == in_b[n]

  if n > 0 { same_sighting(a, b, viewer, in_a, in_b, n - 1) }
  conductor_cannot_tell(a, b, n)
  prove legs_look_alike(a.legs[n], b.legs[n], viewer, a.route.is_dark(n))
  prove reports(in_a[n], a, n, viewer) and reports(in_b[n], b, n, viewer)
  prove remembers(in_b[n], known_before(in_b, n), b.legs[n], viewer)
  prove in_a[n].moves == in_b[n].moves
}

spec fn are_sightings_of(sightings: [Sighting], ride: Ride, viewer: Viewer) -> Bool {
  sightings.size == ride.legs.size and every n in 0..sightings.size {
    reports(sightings[n], ride, n, viewer)
      and remembers(sightings[n], known_before(sightings, n), ride.legs[n], viewer)
  }
}

// Nor is anything that they can see left out. So any two rides on a route that give the same
// sightings look alike, and the tests find many such pairs.
pub proof fn viewer_sees_the_rest(a: Ride, b: Ride, viewer: Viewer) {
  require a.route == b.route and seen_from(a, viewer) == seen_from(b, viewer)
  claim look_alike(a, b, viewer)
}

// From here on, the proofs compare two days. The first two only carry those above over to a day's
// ride, for the page to use.

// Whether two days are on the same ride, and differ there only in what `watcher` can't see. Their
// seeds needn't be the same.
pub spec fn look_alike_to(a: Day, b: Day, watcher: Passenger?) -> Bool {
  a.ride_number == b.ride_number and look_alike(a.ride, b.ride, a.viewpoint(watcher))
}

pub proof fn watcher_cannot_tell(a: Day, b: Day, watcher: Passenger?) {
  require look_alike_to(a, b, watcher)
  claim a.seen_by(watcher) == b.seen_by(watcher) and a.is_riding() == b.is_riding()

  viewer_cannot_tell(a.ride, b.ride, a.viewpoint(watcher))
}

// What the group is shown tells a player nothing that their own turn doesn't.
pub proof fn group_is_shown_no_more(a: Day, b: Day, player: Passenger) {
  require look_alike_to(a, b, player)
  claim look_alike_to(a, b, none) and a.seen_by(none) == b.seen_by(none)

  onlooker_knows_no_more(a.ride, b.ride, a.seat_of(player))
}

spec fn after_playing(day: Day, move: Move) -> Day {
  var next = copy day
  next.play(move)
  next
}

// While another player has still to choose, nobody can tell which move was made.
pub proof fn choice_stays_hidden(day: Day, one: Move, other: Move, watcher: Passenger?) {
  require any seat in day.turn() + 1..seat_count { day.is_player_in(seat) }
  claim if after_playing(day, one) returns a {
    if after_playing(day, other) returns b { look_alike_to(a, b, watcher) and a.turn() == b.turn() }
  }
}

// A rival makes the same move on any two days that look alike from their seat, given the same dice.
// The seeds may differ, or a rival could find the durian by dealing the bags again. So may the
// players, and the moves that they've chosen.
pub proof fn rival_cannot_tell(a: Day, b: Day, seat: Seat, rng: random.Rng) {
  require a.ride_number == b.ride_number and look_alike(a.ride, b.ride, seat)
  claim a.rival_move(seat, rng) == b.rival_move(seat, rng)

  // Nothing that has happened on the ride loads the dice.
  claim if a.seed == b.seed { identical(a.rival_dice(seat), b.rival_dice(seat)) }

  viewer_cannot_tell(a.ride, b.ride, seat)
}
