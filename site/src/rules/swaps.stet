// What a passenger can do at a stop, and who ends up swapping when all five do it at once.
import json { Json }
import ./seats { Seat, by_seat, distance, seat_count, seats }

pub type Move = stay | window | swap(Seat)
pub Move is Json

pub type Moves = [Move; seat_count]

// For each seat, the seat that it swaps with. One that doesn't swap is its own partner.
pub type Partners = [Seat; seat_count]

pub const no_swaps: Partners = seats

// Every two seats, in the order that their swaps are tried. Shorter reaches come first, and of two
// that are as short, the one nearer the front.
const reaches: [(Seat, Seat); 10] = [
  (0, 1), (1, 2), (2, 3), (3, 4), (0, 2), (1, 3), (2, 4), (0, 3), (1, 4), (0, 4),
]

pub spec fn is_pairing(partners: Partners) -> Bool {
  every seat in 0..seat_count { partners[partners[seat]] == seat }
}

// Whether there's a swap of `a` with `b`, which is tried before one of `c` with `d`.
spec fn comes_before(a: Seat, b: Seat, c: Seat, d: Seat) -> Bool {
  a != b
    and (distance(a, b) < distance(c, d) or (distance(a, b) == distance(c, d) and a + b < c + d))
}

pub fn pair_up(moves: Moves) -> Partners {
  // A swap has two sides, so no bag is lost, copied or moved twice.
  claim is_pairing(result)

  // Nobody who stays put loses their bag.
  claim every seat in 0..seat_count {
    if moves[seat] == :stay { result[seat] == seat }
  }

  // No swap happens unless one of its sides asked for it.
  claim every seat in seats {
    other = result[seat]
    other == seat or moves[seat] == :swap(other) or moves[other] == :swap(seat)
  }

  // A swap fails only if its target stays put, or one side has a swap that's no further to reach.
  claim every seat in seats {
    every target in seats {
      if target != seat and moves[seat] == :swap(target) and moves[target] != :stay {
        0 < distance(seat, result[seat]) <= distance(seat, target)
          or 0 < distance(target, result[target]) <= distance(seat, target)
      }
    }
  }

  // If that other swap is just as far, it's nearer the front.
  claim every seat in seats {
    every target in seats {
      if target != seat and moves[seat] == :swap(target) and moves[target] != :stay {
        result[seat] == target
          or comes_before(seat, result[seat], seat, target)
          or comes_before(target, result[target], seat, target)
      }
    }
  }

  var partners = no_swaps
  for (a, b) in reaches {
    is_asked = moves[a] == :swap(b) or moves[b] == :swap(a)
    is_held_tight = moves[a] == :stay or moves[b] == :stay
    if is_asked and not is_held_tight and partners[a] == a and partners[b] == b {
      partners[a] = b
      partners[b] = a
    }
  }

  partners
}

// Whatever was in each seat, once it has changed places with what was in its partner's.
pub fn swapped<T: Copy>(items: [T; seat_count], partners: Partners) -> [T; seat_count] {
  by_seat(seat => items[partners[seat]])
}
