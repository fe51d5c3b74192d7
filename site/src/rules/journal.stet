// A day as it's saved. Playing the steps again rebuilds it, so no saved text can break a rule.
import json { Json }
import ./day { Day }
import ./route { has_a_tunnel_before_each_check }
import ./swaps { Move }

pub type Step = play(Move) | board_next
Step is Json

pub data Journal { seed: Int, steps: List<Step> = [] }
pub Journal is Json

pub fn Journal.replay(self) -> Day {
  // The page gets every day from here, so this covers each ride of each seed.
  claim has_a_tunnel_before_each_check(result.ride.route)

  var day = Day(@seed)
  for step in @steps {
    match step {
      :play(move) => day.play(move)
      :board_next => day.board_next()
    }
  }

  day
}
