// What each passenger has so far, and how that ranks them.
part of day

pub fn Day.haul_before_ride(self, passenger: Passenger) -> Haul { @earlier[Int(passenger)] }

// This includes the present ride as soon as that's over.
pub fn Day.haul_of(self, passenger: Passenger) -> Haul {
  spec before = @haul_before_ride(passenger)
  spec held = @ride.latest().deal.bags[@seat_of(passenger)]
  spec was_searched = @ride.latest().searched == some(@seat_of(passenger))
  claim if @is_riding() { result == before }

  // The fine or the prize goes to whoever is holding the durian.
  claim if not @is_riding() and held == :durian {
    if was_searched {
      result.shopping == 0 and result.durians == before.durians
    } else {
      result.shopping == before.shopping and result.durians == before.durians + 1
    }
  }

  // Everyone else adds their own bag to their shopping, even if it was searched.
  claim if not @is_riding() and held != :durian {
    result.shopping == before.shopping + held.worth and result.durians == before.durians
  }

  claim never panics

  seat = @seat_of(passenger)
  @haul_before_ride(passenger).after(@ride.fate(), seat, @ride.latest().deal.bags[seat])
}

fn Day.hauls(self) -> [Haul; seat_count] {
  claim every passenger: Passenger { result[Int(passenger)] == @haul_of(passenger) }

  [@haul_of(:you), @haul_of(:mei), @haul_of(:raj), @haul_of(:siti), @haul_of(:tan)]
}

pub fn Day.standings(self) -> List<Standing> {
  claim is_ranking(result)
  claim every standing in result { standing.haul == @haul_of(standing.passenger) }

  ranked(@hauls())
}

pub fn Day.standings_before_ride(self) -> List<Standing> {
  claim is_ranking(result)
  claim every standing in result { standing.haul == @haul_before_ride(standing.passenger) }

  ranked(@earlier)
}
