import random

const all_stay: Moves = [:stay; 5]

// The durian is in the middle seat, and its first whiff has blown toward the back.
pub fn boarded(tunnels: List<Int>) -> Ride {
  deal = Deal.of([:leeks, :bananas, :durian, :buns, :mangosteens]) else panic("it has one durian")
  Ride(Route { tunnels }, deal, :backward)
}

test "the smell stays behind when the durian is swapped away" {
  var ride = boarded([])
  expect ride.latest().smell == [0, 0, 48, 48, 0]
  ride.advance(all_stay, :backward)
  expect ride.latest().smell == [0, 0, 66, 84, 18]

  ride.advance([:swap(2), :stay, :swap(0), :stay, :stay], :backward)
  expect ride.bag_at(0) == some(Bag.durian)
  expect ride.latest().smell == [0, 0, 72, 104, 38]

  ride.advance(all_stay, :backward)
  expect ride.latest().smell == [48, 48, 26, 65, 53]
}

test "whoever just sits on the durian is caught at the first check" {
  var ride = boarded([])
  ride.advance(all_stay, :forward)
  ride.advance(all_stay, :backward)
  expect ride.fate() == :aboard and ride.latest().searched is none
  ride.advance(all_stay, :forward)
  expect ride.fate() == :confiscated(2)
  expect ride.bag_at(2) is none and ride.bag_at(3) == some(Bag.buns)
}

fn stolen_at_the_first_check(tunnels: List<Int>) -> Ride {
  var ride = boarded(tunnels)
  ride.advance(all_stay, :forward)
  ride.advance(all_stay, :backward)
  ride.advance([:swap(2), :stay, :swap(0), :stay, :stay], :forward)
  ride
}

test "the conductor follows a swap in the light, and misses the same swap in a tunnel" {
  expect stolen_at_the_first_check([]).fate() == :confiscated(0)
  in_the_dark = stolen_at_the_first_check([3])
  expect in_the_dark.latest().searched == some(2)
  expect in_the_dark.fate() == :aboard
}

test "an open window all the way gets the durian home" {
  var ride = boarded([])
  for _ in 0..6 {
    expect ride.fate() == :aboard
    ride.advance([:stay, :stay, :window, :stay, :stay], :backward)
  }

  expect ride.fate() == :carried_off(2)
  expect ride.legs.filter_map(leg => leg.searched) == [3, 3]
}

// This keeps one number for each seat, where the ride keeps a whiff for each leak.
fn plain_drift(levels: [F64], leak: Seat, moves: Moves, gust: Gust) -> List<F64> {
  var next = List.filled(5, 0.0)
  for seat, level in levels {
    share = (level + if seat == leak { 128.0 } else { 0.0 }) * 0.375
    next[seat] += share
    downwind = if gust == :forward { seat - 1 } else { seat + 1 }
    if 0 <= downwind < 5 { next[downwind] += share }
  }

  List.filled_by(5, seat => if moves[seat] == :window { next[seat] / 4.0 } else { next[seat] })
}

test "the smell matches a plain model, but for what rounding down loses" (
  legs: [(Moves, Gust); 6],
) {
  var ride = boarded([2, 5])
  var levels: List<F64> = [0.0, 0.0, 48.0, 48.0, 0.0]
  for (moves, gust) in legs {
    if ride.fate() != :aboard { return }
    levels = plain_drift(levels, ride.latest().deal.durian_seat(), moves, gust)
    ride.advance(moves, gust)
    expect seats.all(seat => 0.0 <= levels[seat] - F64(ride.latest().smell[seat]) < 12.0)
  }

  expect ride.fate() != :aboard
}

// This follows each leak on its own in whole numbers, and pushes the smell on where the ride pulls
// it.
fn exact_drift(leaks: [[Int; 5]], leak: Seat, moves: Moves, gust: Gust) -> List<[Int; 5]> {
  var fresh = [0; 5]
  fresh[leak] = 128
  (leaks + [fresh]).map(levels => {
    var next = levels
    for seat, level in levels {
      downwind = if gust == :forward { seat - 1 } else { seat + 1 }
      if 0 <= downwind < 5 { next[downwind] += level }
    }

    for seat in 0..5 {
      next[seat] = next[seat] * 3 / if moves[seat] == :window { 32 } else { 8 }
    }

    next
  })
}

test "the smell matches a whole-number model exactly, for any deal and any moves" (
  seed: Int,
  first_gust: Gust,
  legs: [(Moves, Gust); 6],
) {
  var rng = random.new(seed)
  var ride = Ride(Route.drawn(edit rng), Deal.shuffled(edit rng), first_gust)
  var leaks = exact_drift([], ride.latest().deal.durian_seat(), all_stay, first_gust)
  for (moves, gust) in legs {
    if ride.fate() != :aboard { break }
    leaks = exact_drift(leaks, ride.latest().deal.durian_seat(), moves, gust)
    ride.advance(moves, gust)
    expect seats.all(seat => ride.latest().smell[seat] == leaks.sum(levels => levels[seat]))
  }
}
