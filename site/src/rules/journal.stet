// A day as it's saved. Playing the steps again rebuilds it, so no saved text can break a rule.
import json { Json }
import ./day { Day }
import ./players { Players }
import ./route { has_a_tunnel_before_each_check }
import ./swaps { Move }

// A move belongs to whoever's turn it is, so a save can't skip a turn or repeat one.
pub type Step = play(Move) | board_next
Step is Json

pub data Journal { seed: Int, steps: List<Step> = [], players: Players = Players {} }
pub Journal is Json

pub fn Journal.replay(self) -> Day {
  // The page gets every day from here, so this covers each ride of each seed.
  claim has_a_tunnel_before_each_check(result.ride.route)

  var day = Day(@seed, @players)
  for step in @steps {
    match step {
      :play(move) => day.play(move)
      :board_next => day.board_next()
    }
  }

  day
}
