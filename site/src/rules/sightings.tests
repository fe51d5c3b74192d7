import ./ride { boarded }

fn latest(ride: Ride, viewer: Viewer) -> Sighting {
  seen_from(ride, viewer).last() else panic("boarding is always seen")
}

test "at first a passenger knows only their own bag" {
  expect latest(boarded([]), 1).known == [none, some(Bag.bananas), none, none, none]
}

test "a bag that was handed over is followed through swaps in the light" {
  var ride = boarded([])
  ride.advance([:swap(1), :window, :stay, :stay, :stay], :forward)
  ride.advance([:stay, :swap(4), :stay, :stay, :window], :forward)
  expect latest(ride, 0).known == [some(Bag.bananas), none, none, none, some(Bag.leeks)]
}

test "a tunnel hides other people's swaps, and makes a passenger lose track" {
  var ride = boarded([2])
  ride.advance([:swap(1), :window, :stay, :stay, :stay], :forward)
  ride.advance([:stay, :swap(4), :swap(0), :stay, :window], :forward)
  seen = latest(ride, 0)
  expect seen.partners == swaps.no_swaps
  expect seen.moves == [some(Move.stay), none, some(Move.swap(0)), none, some(Move.window)]
  expect seen.known == [some(Bag.bananas), none, none, none, none]
}

test "a passenger knows of their own swap in a tunnel" {
  var ride = boarded([1])
  ride.advance([:swap(1), :window, :swap(3), :window, :stay], :forward)
  expect latest(ride, 3).partners == [0, 1, 3, 2, 4]
  expect latest(ride, 3).known == [none, none, some(Bag.buns), some(Bag.durian), none]
}

test "everyone sees the bag that the conductor opens" {
  var ride = boarded([])
  for _ in 0..3 {
    ride.advance([:stay, :stay, :window, :stay, :stay], :backward)
  }

  expect latest(ride, 0).known == [some(Bag.leeks), none, none, some(Bag.buns), none]
  expect latest(ride, 0).before_search().known == [some(Bag.leeks), none, none, none, none]
}

test "a passenger who reaches for a bag in the dark feels whether it's held tight" {
  var ride = boarded([1])
  ride.advance([:swap(1), :stay, :stay, :swap(2), :swap(3)], :forward)
  expect latest(ride, 0).moves == [some(Move.swap(1)), some(Move.stay), none, none, none]
  expect latest(ride, 3).moves
    == [none, none, some(Move.stay), some(Move.swap(2)), some(Move.swap(3))]
}

test "an onlooker sees moves in the light, and in a tunnel only hears the windows" {
  moves: swaps.Moves = [:swap(1), :window, :stay, :swap(2), :stay]
  var lit = boarded([]), dark = boarded([1])
  lit.advance(moves, :forward)
  dark.advance(moves, :forward)
  expect latest(lit, none).moves.filter_map(move => move) == moves
  expect latest(lit, none).partners == [1, 0, 2, 3, 4] and latest(lit, none).known == nothing_known
  expect latest(dark, none).moves == [none, some(Move.window), none, none, none]
  expect latest(dark, none).partners == swaps.no_swaps
}

test "an onlooker follows a searched bag until a tunnel" {
  var ride = boarded([5])
  for _ in 0..3 {
    ride.advance([:stay, :stay, :window, :stay, :stay], :backward)
  }

  expect latest(ride, none).known == [none, none, none, some(Bag.buns), none]
  ride.advance([:swap(3), :stay, :window, :window, :stay], :backward)
  expect latest(ride, none).known == [some(Bag.buns), none, none, none, none]
  ride.advance([:stay; 5], :backward)
  expect latest(ride, none).known == nothing_known
}

test "whatever an onlooker makes out, every passenger does too" (legs: [swaps.Moves; 6]) {
  var ride = boarded([2, 5])
  for moves in legs {
    ride.advance(moves, :backward)
    shared = latest(ride, none)
    for own in seats.map(seat => latest(ride, seat)) {
      for seat in seats {
        expect shared.known[seat] is none or shared.known[seat] == own.known[seat]
        expect shared.moves[seat] is none or shared.moves[seat] == own.moves[seat]
        expect shared.partners[seat] == seat or shared.partners[seat] == own.partners[seat]
      }
    }
  }
}
