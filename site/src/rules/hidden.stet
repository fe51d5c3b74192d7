// What stays hidden. These proofs compare two rides, and nothing here runs.
import ./ride { Leg, Ride }
import ./seats { Seat, seat_count }
import ./sightings { Viewer, known_before, remembers, reports, seen_from }

// Whether two rides differ only in what `viewer` can't see. That's the bags that weren't in their
// hands or searched, and what the others did in a tunnel.
pub spec fn look_alike(a: Ride, b: Ride, viewer: Viewer) -> Bool {
  a.route == b.route and a.legs.size == b.legs.size and every n in 0..a.legs.size {
    legs_look_alike(a.legs[n], b.legs[n], viewer, a.route.is_dark(n))
  }
}

spec fn legs_look_alike(a: Leg, b: Leg, viewer: Viewer, is_dark: Bool) -> Bool {
  a.smell == b.smell
    and (if viewer is some(own) { a.deal.bags[own] == b.deal.bags[own] })
    and (if a.searched is some(seat) { a.deal.bags[seat] == b.deal.bags[seat] })
    and if is_dark {
      sound_alike(a, b) and if viewer is some(own) { feel_alike(a, b, own) }
    } else {
      a.moves == b.moves
    }
}

// In the dark, anyone can hear a window open.
spec fn sound_alike(a: Leg, b: Leg) -> Bool {
  every seat in 0..seat_count { (a.moves[seat] == :window) == (b.moves[seat] == :window) }
}

// Beyond that, a passenger has only their own move and swap, a hand on their bag, and whether the
// bag that they reach for is held tight.
spec fn feel_alike(a: Leg, b: Leg, viewer: Seat) -> Bool {
  a.moves[viewer] == b.moves[viewer]
    and a.partners[viewer] == b.partners[viewer]
    and every seat in 0..seat_count {
      (a.moves[seat] == :swap(viewer)) == (b.moves[seat] == :swap(viewer))
        and if a.moves[viewer] == :swap(seat) {
          (a.moves[seat] == :stay) == (b.moves[seat] == :stay)
        }
    }
}

// Whatever is in the bags, and whatever was done in the dark, the same smell and the same swaps in
// the light make the conductor suspect and search the same seats.
pub proof fn conductor_cannot_tell(a: Ride, b: Ride, n: Int) {
  require a.route == b.route and 0 <= n < a.legs.size and n < b.legs.size
  require every leg in 0..=n {
    a.legs[leg].smell == b.legs[leg].smell
      and (a.route.is_dark(leg) or a.legs[leg].partners == b.legs[leg].partners)
  }

  claim a.legs[n].suspicion == b.legs[n].suspicion and a.legs[n].searched == b.legs[n].searched

  if n > 0 { conductor_cannot_tell(a, b, n - 1) }
}

// A viewer's sightings give away nothing that they can't see.
pub proof fn viewer_cannot_tell(a: Ride, b: Ride, viewer: Viewer) {
  require look_alike(a, b, viewer)
  claim seen_from(a, viewer) == seen_from(b, viewer)

  prove every n in 0..a.legs.size { seen_from(a, viewer)[n] == seen_from(b, viewer)[n] } by {
    same_sighting(a, b, viewer, seen_from(a, viewer), seen_from(b, viewer), n)
  }
}

// An onlooker's sightings tell no passenger anything that their own don't.
pub proof fn onlooker_knows_no_more(a: Ride, b: Ride, seat: Seat) {
  require look_alike(a, b, seat)
  claim look_alike(a, b, none) and seen_from(a, none) == seen_from(b, none)

  viewer_cannot_tell(a, b, none)
}

proof fn same_sighting(
  a: Ride,
  b: Ride,
  viewer: Viewer,
  in_a: [sightings.Sighting],
  in_b: [sightings.Sighting],
  n: Int,
) {
  require look_alike(a, b, viewer) and 0 <= n < a.legs.size
  require are_sightings_of(in_a, a, viewer) and are_sightings_of(in_b, b, viewer)
  claim in_a[n] == in_b[n]

  if n > 0 { same_sighting(a, b, viewer, in_a, in_b, n - 1) }
  conductor_cannot_tell(a, b, n)
  prove legs_look_alike(a.legs[n], b.legs[n], viewer, a.route.is_dark(n))
  prove reports(in_a[n], a, n, viewer) and reports(in_b[n], b, n, viewer)
  prove remembers(in_b[n], known_before(in_b, n), b.legs[n], viewer)
  prove in_a[n].moves == in_b[n].moves
}

spec fn are_sightings_of(seen: [sightings.Sighting], ride: Ride, viewer: Viewer) -> Bool {
  seen.size == ride.legs.size and every n in 0..seen.size {
    reports(seen[n], ride, n, viewer)
      and remembers(seen[n], known_before(seen, n), ride.legs[n], viewer)
  }
}

// Nor is anything that they can see left out. So any two rides on a route that give the same
// sightings look alike, and the tests find many such pairs.
pub proof fn viewer_sees_the_rest(a: Ride, b: Ride, viewer: Viewer) {
  require a.route == b.route and seen_from(a, viewer) == seen_from(b, viewer)
  claim look_alike(a, b, viewer)
}
