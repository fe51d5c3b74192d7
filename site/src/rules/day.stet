// A game is a day of five rides. Everything in it follows from its seed and the players' moves.
import random
import ./bags { Deal }
import ./hauls { Haul }
import ./passengers { Passenger }
import ./players { Players }
import ./ranking { Standing, is_ranking, ranked }
import ./ride { Ride }
import ./rivals
import ./route { Route, has_a_tunnel_before_each_check, leg_count }
import ./seats { Seat, by_seat, seat_count, seats }
import ./sightings { Sighting, Viewer }
import ./smell { Gust }
import ./swaps { Move }

pub const ride_count = 5

pub type RideNumber = Int where 1 <= it <= ride_count

type Choices = [Move?; seat_count]

const no_choices: Choices = [none; seat_count]

// `earlier` is each passenger's haul from before this ride. `chosen` has the moves that players
// have made for the next leg, and is private so that nothing can show them.
pub type Day {
  pub readonly seed: Int,
  pub readonly players: Players,
  pub readonly ride_number: RideNumber,
  pub readonly ride: Ride,
  earlier: [Haul; seat_count],
  chosen: Choices,
}
  // Nobody is ever in debt, and there's no more than $5 a head and one durian for each earlier
  // ride.
  claim every haul in @earlier { 0 <= haul.shopping < 5 * @ride_number and haul.durians >= 0 }
  claim @earlier.sum(haul => haul.durians) < @ride_number

  // Just the players in front of one of them have chosen, and only while the ride goes on.
  claim any next in seats {
    @is_player_in(next) and every seat in seats {
      (@chosen[seat] is not none) == (seat < next and @is_player_in(seat))
    }
  }
  claim @ride.fate() == :aboard or @chosen == no_choices

pub fn Day.new(seed: Int, players: Players = Players {}) -> Day {
  claim result.players == players and result.chosen == no_choices
  claim result.seed == seed and result.ride_number == 1 and result.is_riding()
  claim every passenger: Passenger {
    result.haul_of(passenger) == Haul { shopping: 4, durians: 0 }
  }

  Day {
    seed,
    players,
    ride_number: 1,
    ride: board(seed, 1),
    earlier: [Haul {}; seat_count],
    chosen: no_choices,
  }
}

// Each leg has its own dice, so a seed gives the same deals and gusts however the day is played.
fn dice(seed: Int, ride_number: RideNumber, leg: Int) -> random.Rng {
  random.stream(seed, ride_number * (leg_count + 1) + leg)
}

fn dice_after(seed: Int, ride_number: RideNumber, leg: Int, rolls: Int) -> random.Rng {
  var rng = dice(seed, ride_number, leg)
  for _ in 0..rolls { _ = rng.next() }
  rng
}

fn board(seed: Int, ride_number: RideNumber) -> Ride {
  claim has_a_tunnel_before_each_check(result.route)

  var rng = dice(seed, ride_number, 0)
  route = Route.drawn(edit rng)
  deal = Deal.shuffled(edit rng)
  Ride(route, deal, draw_gust(edit rng))
}

fn draw_gust(edit rng: random.Rng) -> Gust {
  if rng.chance(0.5) { :forward } else { :backward }
}

// The first player starts in the middle. Everyone moves back a seat for each ride, and so tries
// them all.
pub fn Day.seat_of(self, passenger: Passenger) -> Seat {
  (Int(passenger) + @ride_number + 1) % seat_count
}

pub fn Day.passenger_in(self, seat: Seat) -> Passenger {
  claim every passenger: Passenger { (@seat_of(passenger) == seat) == (passenger == result) }

  Passenger.all[(seat - @ride_number - 1).floor_mod(seat_count)]
}

pub fn Day.is_player_in(self, seat: Seat) -> Bool { @players.has(@passenger_in(seat)) }

pub fn Day.name_in(self, seat: Seat) -> Text { @players.label(@passenger_in(seat)) }

// Here and below, `watcher` is none for an onlooker.
pub fn Day.viewpoint(self, watcher: Passenger?) -> Viewer {
  claim (result is none) == (watcher is none)
  claim if result is some(seat) { watcher == some(@passenger_in(seat)) }

  @seat_of(try watcher)
}

pub fn Day.seen_by(self, watcher: Passenger?) -> List<Sighting> {
  sightings.seen_from(@ride, @viewpoint(watcher))
}

// What someone made of the latest leg.
pub fn Day.latest_sighting(self, watcher: Passenger?) -> Sighting {
  claim sightings.reports(result, @ride, @ride.legs.size - 1, @viewpoint(watcher))

  @seen_by(watcher).last() else panic("boarding is always seen")
}

pub fn Day.is_riding(self) -> Bool { @ride.fate() == :aboard }

pub fn Day.has_player_got_away(self) -> Bool {
  @ride.fate() is :carried_off(seat) and @is_player_in(seat)
}

pub fn Day.is_over(self) -> Bool { @ride_number == ride_count and not @is_riding() }

// The seat of the player who is to choose next.
pub fn Day.turn(self) -> Seat {
  claim @is_player_in(result)
  claim every seat in 0..result { @is_player_in(seat) == (@chosen[seat] is not none) }
  claim @chosen[result] is none
  claim never panics

  @first_to_choose(@chosen) else panic("the bus leaves once everyone has chosen")
}

fn Day.first_to_choose(self, chosen: Choices) -> Seat? {
  seats.first_where(seat => @is_player_in(seat) and chosen[seat] is none)
}

// Takes the move of the player whose turn it is. After the last player's, it plays the leg. The
// rivals choose without knowing any player's move.
pub fn Day.play(edit self, move: Move) {
  spec mover = old @turn()
  spec is_last = every seat in mover + 1..seat_count { not (old self).is_player_in(seat) }
  claim @ride.route == old @ride.route and @players == old @players
  claim @seed == old @seed and @ride_number == old @ride_number and @earlier == old @earlier
  claim if not old @is_riding() { identical(self, old self) }

  // Until the last player has chosen, a move is only put by, and the turn passes to the next player
  // back.
  claim if old @is_riding() and not is_last {
    identical(@ride, old @ride)
      and @turn() > mover
      and (every seat in mover + 1..@turn() { not @is_player_in(seat) })
      and every seat in seats {
        @chosen[seat] == if seat == mover { some(move) } else { (old @chosen)[seat] }
      }
  }

  // Then each move is played for the seat that chose it, and none is left for the next leg.
  claim if old @is_riding() and is_last {
    @ride.legs == old @ride.legs + [@ride.latest()]
      and @chosen == no_choices
      and every seat in seats {
        made = @ride.latest().moves[seat]
        if seat == mover {
          made == move
        } else if @is_player_in(seat) {
          some(made) == (old @chosen)[seat]
        } else {
          made == (old self).rival_move(seat, (old self).rival_dice(seat))
        }
      }
  }

  if not @is_riding() { return }
  var chosen = @chosen
  chosen[@turn()] = move
  if @first_to_choose(chosen) is not none {
    @chosen = chosen
    return
  }

  var rng = dice(@seed, @ride_number, @ride.legs.size)
  gust = draw_gust(edit rng)
  moves = by_seat(seat => chosen[seat] else @rival_move(seat, @rival_dice(seat)))
  @chosen = no_choices
  @ride.advance(moves, gust)
}

// The leg's first roll is for the gust, and then everyone but the first player has one, from the
// front. So no rival's roll depends on what another was thinking, or on who else is a person.
internal fn Day.rival_dice(self, seat: Seat) -> random.Rng {
  rolls_before = if seat < @seat_of(:you) { 1 + seat } else { seat }
  dice_after(@seed, @ride_number, @ride.legs.size, rolls_before)
}

internal fn Day.rival_move(self, seat: Seat, rolls: random.Rng) -> Move {
  var rng = copy rolls
  rival = @passenger_in(seat)
  rivals.choose(rival, seat, @seen_by(rival), @ride.route, edit rng)
}

// Does nothing in the middle of a ride, or after the last one.
pub fn Day.board_next(edit self) {
  claim @players == old @players and @chosen == old @chosen
  claim if old @is_riding() or old @is_over() { identical(self, old self) }
  claim if not old @is_riding() and not old @is_over() {
    @seed == old @seed and @ride_number == old @ride_number + 1 and @ride.legs.size == 1
  }

  // A ride's winnings are counted once, however often this is called.
  claim every passenger: Passenger { @haul_of(passenger) == old @haul_of(passenger) }

  if @is_riding() or @ride_number == ride_count { return }
  @earlier = @hauls()
  @ride_number += 1
  @ride = board(@seed, @ride_number)
}

pub fn Day.haul_before_ride(self, passenger: Passenger) -> Haul { @earlier[Int(passenger)] }

// This includes the present ride as soon as that's over.
pub fn Day.haul_of(self, passenger: Passenger) -> Haul {
  spec before = @haul_before_ride(passenger)
  spec held = @ride.latest().deal.bags[@seat_of(passenger)]
  spec was_searched = @ride.latest().searched == some(@seat_of(passenger))
  claim if @is_riding() { result == before }

  // The fine or the prize goes to whoever is holding the durian.
  claim if not @is_riding() and held == :durian {
    if was_searched {
      result.shopping == 0 and result.durians == before.durians
    } else {
      result.shopping == before.shopping and result.durians == before.durians + 1
    }
  }

  // Everyone else adds their own bag to their shopping, even if it was searched.
  claim if not @is_riding() and held != :durian {
    result.shopping == before.shopping + held.worth and result.durians == before.durians
  }

  claim never panics

  seat = @seat_of(passenger)
  @haul_before_ride(passenger).after(@ride.fate(), seat, @ride.latest().deal.bags[seat])
}

fn Day.hauls(self) -> [Haul; seat_count] {
  claim every passenger: Passenger { result[Int(passenger)] == @haul_of(passenger) }

  [@haul_of(:you), @haul_of(:mei), @haul_of(:raj), @haul_of(:siti), @haul_of(:tan)]
}

pub fn Day.standings(self) -> List<Standing> {
  claim is_ranking(result)
  claim every standing in result { standing.haul == @haul_of(standing.passenger) }

  ranked(@hauls())
}

pub fn Day.standings_before_ride(self) -> List<Standing> {
  claim is_ranking(result)
  claim every standing in result { standing.haul == @haul_before_ride(standing.passenger) }

  ranked(@earlier)
}
