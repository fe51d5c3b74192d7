// What a passenger has to show for the day.
import ./bags { Bag }
import ./ride { Fate }
import ./seats { Seat }

// Shopping is counted in dollars, and comes along on every ride. A durian goes straight home, where
// no conductor can get at it.
pub data Haul { shopping: Int = 4, durians: Int = 0 }

pub fn Haul.total(self) -> Int {
  claim result == @shopping + 15 * @durians

  @shopping + @durians * Bag.durian.worth
}

// The haul of the passenger who holds `bag` in `seat`, given how the ride stands.
pub fn Haul.after(self, fate: Fate, seat: Seat, bag: Bag) -> Haul {
  claim if fate == :aboard { result == self }
  claim if fate == :confiscated(seat) { result.shopping == 0 and result.durians == @durians }
  claim if fate == :carried_off(seat) {
    result.shopping == @shopping and result.durians == @durians + 1
  }

  // Only the passenger who is caught ever loses anything.
  claim result.durians >= @durians
  claim if fate != :confiscated(seat) { result.shopping >= @shopping }

  match fate {
    :aboard => self
    :confiscated(caught) if caught == seat => Haul { ..self, shopping: 0 }
    :carried_off(winner) if winner == seat => Haul { ..self, durians: @durians + 1 }
    else => Haul { ..self, shopping: @shopping + bag.worth }
  }
}
