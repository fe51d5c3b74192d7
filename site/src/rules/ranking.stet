// Puts the passengers in order of their hauls.
import ./hauls { Haul }
import ./passengers { Passenger }
import ./seats { Seat, seat_count }

pub data Standing { key passenger: Passenger, place: Int, haul: Haul }

// Everyone is listed once, the richest first, in the place after all those who have more.
pub spec fn is_ranking(standings: [Standing]) -> Bool {
  standings.size == seat_count
    and (every passenger: Passenger { standings.count(it => it.passenger == passenger) == 1 })
    and (every n in 1..standings.size {
      dollars(standings[n - 1].haul) >= dollars(standings[n].haul)
    })
    and every standing in standings {
      standing.place == 1 + standings.count(it => dollars(it.haul) > dollars(standing.haul))
    }
}

spec fn dollars(haul: Haul) -> Int { haul.shopping + 15 * haul.durians }

// The richest comes first. Passengers who tie share a place.
pub fn ranked(hauls: [Haul; seat_count]) -> List<Standing> {
  claim is_ranking(result)
  claim every standing in result { standing.haul == hauls[Int(standing.passenger)] }

  standings = Passenger.all.map(passenger => {
    haul = hauls[Int(passenger)]
    Standing { passenger, place: 1 + hauls.count(other => other.total() > haul.total()), haul }
  })

  prove every n in 0..seat_count {
    standings[n].haul == hauls[n] and standings[n].place == place_among(hauls, hauls[n])
  }

  sorted = standings.sorted_by(standing => standing.place)
  prove every standing in sorted { standing.place == place_among(hauls, standing.haul) }
  prove every n in 1..seat_count { dollars(sorted[n - 1].haul) >= dollars(sorted[n].haul) } by {
    richer_is_higher(hauls, Int(sorted[n].passenger), sorted[n - 1].haul)
  }

  sorted
}

spec fn place_among(hauls: [Haul; seat_count], haul: Haul) -> Int {
  1 + hauls.count(other => dollars(other) > dollars(haul))
}

proof fn richer_is_higher(hauls: [Haul; seat_count], n: Seat, other: Haul) {
  claim if dollars(hauls[n]) > dollars(other) {
    place_among(hauls, hauls[n]) < place_among(hauls, other)
  }
}
