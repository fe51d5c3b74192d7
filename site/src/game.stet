// The game that's being played.
import router
import ./rules/day { Day }
import ./rules/swaps { Move }

const seed_count = 1_000_000

pub var day = Day(router.query("day")?.to_int() else Random.below(seed_count))

// What the player made of the latest leg.
pub live now = @day.latest_sighting()

pub live can_move = @day.is_riding()

pub fn play(move: Move) {
  if @can_move { @day.play(move) }
}
