// A day as it's saved. Playing the steps again rebuilds it, so no saved text can break a rule.
import json { Json }
import ./day { Day }
import ./swaps { Move }

pub type Step = play(Move) | board_next
Step is Json

pub data Journal { seed: Int, steps: List<Step> = [] }
pub Journal is Json

pub fn Journal.replay(self) -> Day {
  var day = Day(@seed)
  for step in @steps {
    match step {
      :play(move) => day.play(move)
      :board_next => day.board_next()
    }
  }

  day
}
