// Saved days for the page tests to open. Most are day 10, where the first player boards with the
// durian in the middle seat, and its first whiff blows toward the back. Its second and fourth legs
// are in tunnels.
import ../rules/journal { Journal, Step }
import ../rules/players { Players, party }
import ../rules/swaps { Move, Moves }

// Day 10, for this many players, after these moves.
pub fn day_of(count: Int, moves: [Move]) -> Journal {
  Journal { seed: 10, players: party(count), steps: moves.map(move => Step.play(move)) }
}

pub const one_move = Journal { seed: 10, steps: [:play(:stay)] }

// Five friends as they sit on the first ride, from the front.
pub const five: List<Text> = ["Di", "Ed", "Ana", "Ben", "Cy"]

// Five of the widest names that are allowed.
pub const wide_names = Players {
  names: [
    "WWWWWWWWWW", "MMMMMMMMMM", "榴莲榴莲榴莲榴莲榴莲", "🍌🍌🍌🍌🍌🍌🍌🍌🍌🍌",
    "🍋🍋🍋🍋🍋🍋🍋🍋🍋🍋",
  ],
}

// Di trades her buns for Ed's leeks on the first leg.
pub const di_swaps: [Move; 5] = [:swap(1), :window, :stay, :stay, :stay]

// Ana plants the durian on Di in the first tunnel, and Di airs her seat just enough.
pub const heist: [Moves; 6] = [
  [:stay; 5],
  [:window, :stay, :swap(0), :stay, :stay],
  [:window, :stay, :stay, :stay, :stay],
  [:stay; 5],
  [:stay; 5],
  [:window, :stay, :stay, :stay, :stay],
]

pub type Progress = untouched | mid_ride | between_rides | finished

// A day on which the players have made the same move all the way to that point.
pub fn played(seed: Int, progress: Progress, move: Move = :stay, player_count: Int = 1) -> Journal {
  var journal = Journal { seed, players: party(player_count) }
  loop {
    day = journal.replay()
    has_arrived = match progress {
      :untouched => true
      :mid_ride => day.ride.legs.size == 3
      :between_rides => not day.is_riding()
      :finished => day.is_over()
    }

    if has_arrived { return journal }
    journal.steps.push(if day.is_riding() { :play(move) } else { :board_next })
  }
}

pub fn before_the_last_move(journal: Journal) -> Journal {
  Journal { ..journal, steps: journal.steps[..journal.steps.size - 1] }
}
