// A ride is six legs, each from one stop to the next. Everyone makes a move for each leg.
import random

pub const leg_count = 6

// Leg n ends at stop n. Leg 0 stands for boarding, when nobody has moved yet.
pub const stop_names = [
  "Wet Market", "Temple Street", "Clock Tower", "Ferry Pier", "Pepper Hill", "Old Cinema",
  "Terminus",
]

// The legs that go through a tunnel, where swaps can't be seen.
pub data Route { tunnels: List<Int> }

// One of legs 1 to 3 is dark, and one of legs 4 to 6, so a tunnel comes before each check.
pub spec fn has_a_tunnel_before_each_check(route: Route) -> Bool {
  not route.is_dark(0)
    and [1, 2, 3].count(leg => route.is_dark(leg)) == 1
    and [4, 5, 6].count(leg => route.is_dark(leg)) == 1
}

pub fn Route.drawn(edit rng: random.Rng) -> Route {
  claim has_a_tunnel_before_each_check(result)

  Route { tunnels: [rng.between(1, 3), rng.between(4, 6)] }
}

pub fn Route.is_dark(self, leg: Int) -> Bool { @tunnels.has(leg) }

pub fn ends_in_check(leg: Int) -> Bool {
  claim result == [3, 6].has(leg)

  leg == 3 or leg == leg_count
}
