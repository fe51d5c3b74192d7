import ./players { party }

// Plays a whole day, going round `moves` as often as it takes. Returns the day as each ride ended.
fn ride_endings(seed: Int, moves: [Move]) -> List<Day> {
  var day = Day(seed), endings = List<Day>()
  for turn in 0..ride_count * leg_count {
    day.play(moves[turn % moves.size])
    if day.is_riding() { continue }
    endings.push(day)
    if day.is_over() { break }
    day.board_next()
  }

  endings
}

test "a day is five rides, and the player sits in every seat" {
  endings = ride_endings(3, [:window])
  expect endings.map(day => day.seat_of(:you)) == [2, 3, 4, 0, 1]
  expect endings.map(day => day.is_over()) == [false, false, false, false, true]
}

test "hauls match a tally that's kept by hand" (seed: Int, moves: [Move; 7]) {
  var shopping = [4; 5], durians = [0; 5]
  for day in ride_endings(seed, moves) {
    for index, passenger in Passenger.all {
      seat = day.seat_of(passenger)
      match day.ride.latest().deal.bags[seat] {
        :durian => if day.ride.latest().searched == some(seat) {
          shopping[index] = 0
        } else {
          durians[index] += 1
        }
        :mangosteens => shopping[index] += 5
        :buns => shopping[index] += 3
        :bananas => shopping[index] += 2
        :leeks => shopping[index] += 1
      }

      expect day.haul_of(passenger) == Haul { shopping: shopping[index], durians: durians[index] }
    }
  }
}

test "the player's move is made from the player's seat, and the rivals can't see it coming" (
  seed: Int,
  move: Move,
) {
  var day = Day(seed), other = Day(seed)
  day.play(move)
  other.play(:stay)
  expect day.ride.latest().moves[2] == move
  expect [0, 1, 3, 4].all(seat => day.ride.latest().moves[seat] == other.ride.latest().moves[seat])
}

test "a seed gives the same deals and tunnels however the day is played" (seed: Int) {
  (idle, busy) = (ride_endings(seed, [:stay]), ride_endings(seed, [:swap(0), :swap(4)]))
  expect idle.map(day => day.ride.route) == busy.map(day => day.ride.route)
  expect idle.map(day => day.ride.legs[0]) == busy.map(day => day.ride.legs[0])
}

test "passengers who tie share a place" {
  hauls = [
    Haul { shopping: 3 },
    Haul { shopping: 16 },
    Haul { shopping: 1, durians: 1 },
    Haul { shopping: 0 },
    Haul { shopping: 9 },
  ]
  standings = Day { ..Day(1), ride_number: 4, earlier: hauls }.standings()
  expect standings.map(it => (it.passenger.name, it.place))
    == [("mei", 1), ("raj", 1), ("tan", 3), ("you", 4), ("siti", 5)]
}

test "neither the conductor nor the smuggler wins nearly every ride" {
  var rides = List<Day>()
  for seed in 0..40 {
    rides.extend(ride_endings(seed, [:swap(1), :window, :stay, :swap(3)]))
  }

  expect 60 <= rides.count(day => day.ride.fate() is :carried_off(_)) <= 140
}

type PlayerCount = Int where 1 <= it <= 5

test "each player is asked once a stop, from the front, and their moves are played together" (
  seed: Int,
  count: PlayerCount,
  plans: [swaps.Moves; 7],
) {
  var day = Day(seed, party(count))
  while not day.is_over() {
    day.board_next()
    before = copy day.ride
    plan = plans[before.legs.size]

    // In the first ride, the players are in seats 2, 3, 4, 0 and 1.
    order = seats.filter(seat => (seat + 9 - day.ride_number) % 5 < count)
    for seat in order {
      expect day.turn() == seat and day.ride == before
      day.play(plan[seat])
    }

    expect day.ride.legs.size == before.legs.size + 1
    expect order.all(seat => day.ride.latest().moves[seat] == plan[seat])
  }
}

test "friends who move as the rivals would have get the very day that a lone player does" (
  seed: Int,
  count: PlayerCount,
  moves: [Move; 7],
) {
  var alone = Day(seed), shared = Day(seed, party(count))
  while not alone.is_over() {
    alone.board_next()
    shared.board_next()
    alone.play(moves[alone.ride.legs.size])
    for _ in 0..count { shared.play(alone.ride.latest().moves[shared.turn()]) }
    expect shared.ride == alone.ride and shared.standings() == alone.standings()
  }
}

// A first ride in which everyone's moves are given. The player boards with the durian in the middle
// seat, and the others are Siti, Mr Tan, Auntie Mei and Uncle Raj, from the front.
pub fn staged(tunnels: List<Int>, legs: [swaps.Moves], player_count: Int = 1) -> Day {
  var staged_ride = ride.boarded(tunnels)
  for moves in legs { staged_ride.advance(moves, :backward) }
  Day { ..Day(0, party(player_count)), ride: staged_ride }
}
