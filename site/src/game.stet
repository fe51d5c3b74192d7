// The game that's being played.
import ./rules/day { Day }

pub var day = Day(Random.below(1_000_000))

// What the player has seen of this ride.
pub live seen = @day.seen_by(:you)
pub live now = @seen[@seen.size - 1]
