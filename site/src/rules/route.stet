// A ride is six legs, each from one stop to the next. Everyone makes a move for each leg.
import random

pub const leg_count = 6

// Leg n ends at stop n. Leg 0 stands for boarding, when nobody has moved yet.
pub const stop_names = [
  "Wet Market", "Temple Street", "Clock Tower", "Ferry Pier", "Pepper Hill", "Old Cinema",
  "Terminus",
]

// The legs that go through a tunnel, where swaps can't be seen.
pub data Route { tunnels: List<Int> }

// There's a tunnel before each of the conductor's checks.
pub fn Route.drawn(edit rng: random.Rng) -> Route {
  Route { tunnels: [rng.between(1, 3), rng.between(4, 6)] }
}

pub fn Route.is_dark(self, leg: Int) -> Bool { @tunnels.has(leg) }

pub fn ends_in_check(leg: Int) -> Bool { leg == 3 or leg == leg_count }
