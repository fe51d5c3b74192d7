import ./ride { Ride, boarded }
import ./sightings { seen_from }

fn hunch_in(ride: Ride, seat: Seat) -> Hunch { hunch_from(seen_from(ride, seat)) }

test "the first whiff leaves two seats equally likely" {
  hunch = hunch_in(boarded([]), 0)
  expect hunch[0] == 0.0 and hunch[2] == hunch[3] and hunch[2] > 0.45
}

test "a rival in the other smelly seat knows where to look" {
  expect hunch_in(boarded([]), 3)[2] > 0.85
}

test "a rival follows a swap in the light, but not in a tunnel" {
  var lit = boarded([]), dark = boarded([1])
  lit.advance([:stay, :stay, :swap(4), :stay, :window], :forward)
  dark.advance([:stay, :stay, :swap(4), :stay, :window], :forward)
  expect hunch_in(lit, 0)[4] > 0.7
  expect hunch_in(dark, 0)[4] < 0.2
}

test "clinging to an innocent bag draws a rival's eye" {
  var bluff = boarded([]), honest = boarded([])
  bluff.advance([:stay, :stay, :stay, :stay, :stay], :backward)
  honest.advance([:stay, :stay, :stay, :swap(4), :stay], :backward)
  expect hunch_in(bluff, 0)[3] > hunch_in(honest, 0)[3]
}

// How many of 500 first moves in the front seat are of a kind.
fn tally(rival: Passenger, tunnels: List<Int>, is_kind: fn(Move) -> Bool) -> Int {
  ride = boarded(tunnels)
  sightings = seen_from(ride, 0)
  var rng = random.new(7)
  List
    .filled_by(500, _ => choose(rival, 0, sightings, ride.route, edit rng))
    .count(move => is_kind(move))
}

test "each rival has the habit that the page gives them" {
  for other in Passenger.all {
    expect other == :mei
      or tally(:mei, [], m => m is :swap(_)) > tally(other, [], m => m is :swap(_))
    expect other == :raj or tally(:raj, [], m => m == :window) > tally(other, [], m => m == :window)
    expect other == :tan or tally(:tan, [], m => m == :stay) > tally(other, [], m => m == :stay)
    expect other == :siti
      or tally(:siti, [1], m => m is :swap(_)) > tally(other, [1], m => m is :swap(_))
  }
}
