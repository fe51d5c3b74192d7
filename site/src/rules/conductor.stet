// How the conductor chooses a seat. This file knows nothing about bags, so neither does he.
import ./seats { Seat, by_seat, seat_count, seats }
import ./smell { Levels }
import ./swaps { Partners }

// His suspicion of each seat after another stop. He keeps half of what he thought before, adds what
// he smells there now, and then follows the bags through the swaps that he saw.
pub fn reconsider(suspicion: Levels, smell: Levels, seen: Partners) -> Levels {
  claim every seat in seats {
    result[seat] == suspicion[seen[seat]] / 2 + smell[seen[seat]]
  }

  swaps.swapped(by_seat(seat => suspicion[seat] / 2 + smell[seat]), seen)
}

// The seat that he suspects most. In a tie, it's the one that he comes to first from the back door.
pub fn likeliest(suspicion: Levels) -> Seat {
  claim every seat in 0..seat_count { suspicion[seat] <= suspicion[result] }
  claim every seat in result + 1..seat_count { suspicion[seat] < suspicion[result] }

  var suspect: Seat = 0
  for seat in seats {
    if suspicion[seat] >= suspicion[suspect] { suspect = seat }
  }

  suspect
}
