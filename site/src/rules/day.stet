// A game is a day of five rides. Everything in it follows from its seed and the players' moves.
import random
import ./bags { Deal }
import ./hauls { Haul }
import ./passengers { Passenger }
import ./players { Players }
import ./ranking { Standing, is_ranking, ranked }
import ./ride { Ride }
import ./rivals
import ./route { Route, has_a_tunnel_before_each_check, leg_count }
import ./seats { Seat, by_seat, seat_count, seats }
import ./sightings { Sighting, Viewer }
import ./smell { Gust }
import ./swaps { Move }

part day/dice, day/turns, day/winnings

pub const ride_count = 5

pub type RideNumber = Int where 1 <= it <= ride_count

type Choices = [Move?; seat_count]

const no_choices: Choices = [none; seat_count]

// `earlier` is each passenger's haul from before this ride. `chosen` has the moves that players
// have made for the next leg, and is private so that nothing can show them.
pub type Day {
  pub readonly seed: Int,
  pub readonly players: Players,
  pub readonly ride_number: RideNumber,
  pub readonly ride: Ride,
  earlier: [Haul; seat_count],
  chosen: Choices,
}
  // Nobody is ever in debt, and there's no more than $5 a head and one durian for each earlier
  // ride.
  claim every haul in @earlier { 0 <= haul.shopping < 5 * @ride_number and haul.durians >= 0 }
  claim @earlier.sum(haul => haul.durians) < @ride_number

  // Just the players in front of one of them have chosen, and only while the ride goes on.
  claim any next in seats {
    @is_player_in(next) and every seat in seats {
      (@chosen[seat] is not none) == (seat < next and @is_player_in(seat))
    }
  }
  claim @ride.fate() == :aboard or @chosen == no_choices

pub fn Day.new(seed: Int, players: Players = Players {}) -> Day {
  claim result.players == players and result.chosen == no_choices
  claim result.seed == seed and result.ride_number == 1 and result.is_riding()
  claim every passenger: Passenger {
    result.haul_of(passenger) == Haul { shopping: 4, durians: 0 }
  }

  Day {
    seed,
    players,
    ride_number: 1,
    ride: board(seed, 1),
    earlier: [Haul {}; seat_count],
    chosen: no_choices,
  }
}

// The first player starts in the middle. Everyone moves back a seat for each ride, and so tries
// them all.
pub fn Day.seat_of(self, passenger: Passenger) -> Seat {
  (Int(passenger) + @ride_number + 1) % seat_count
}

pub fn Day.passenger_in(self, seat: Seat) -> Passenger {
  claim every passenger: Passenger { (@seat_of(passenger) == seat) == (passenger == result) }

  Passenger.all[(seat - @ride_number - 1).floor_mod(seat_count)]
}

pub fn Day.is_player_in(self, seat: Seat) -> Bool { @players.has(@passenger_in(seat)) }

pub fn Day.name_in(self, seat: Seat) -> Text { @players.label(@passenger_in(seat)) }

// Wherever a day is given a `watcher`, none stands for an onlooker.
pub fn Day.viewpoint(self, watcher: Passenger?) -> Viewer {
  claim (result is none) == (watcher is none)
  claim if result is some(seat) { watcher == some(@passenger_in(seat)) }

  @seat_of(try watcher)
}

pub fn Day.seen_by(self, watcher: Passenger?) -> List<Sighting> {
  sightings.seen_from(@ride, @viewpoint(watcher))
}

// What someone made of the latest leg.
pub fn Day.latest_sighting(self, watcher: Passenger?) -> Sighting {
  claim sightings.reports(result, @ride, @ride.legs.size - 1, @viewpoint(watcher))

  @seen_by(watcher).last() else panic("boarding is always seen")
}

pub fn Day.is_riding(self) -> Bool { @ride.fate() == :aboard }

pub fn Day.has_player_got_away(self) -> Bool {
  @ride.fate() is :carried_off(seat) and @is_player_in(seat)
}

pub fn Day.is_over(self) -> Bool { @ride_number == ride_count and not @is_riding() }

// Does nothing in the middle of a ride, or after the last one.
pub fn Day.board_next(edit self) {
  claim @players == old @players and @chosen == old @chosen
  claim if old @is_riding() or old @is_over() { identical(self, old self) }
  claim if not old @is_riding() and not old @is_over() {
    @seed == old @seed and @ride_number == old @ride_number + 1 and @ride.legs.size == 1
  }

  // A ride's winnings are counted once, however often this is called.
  claim every passenger: Passenger { @haul_of(passenger) == old @haul_of(passenger) }

  if @is_riding() or @ride_number == ride_count { return }
  @earlier = @hauls()
  @ride_number += 1
  @ride = board(@seed, @ride_number)
}
