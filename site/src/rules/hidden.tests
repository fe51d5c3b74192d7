import ./bags { Bag, Bags, Deal }
import ./route { Route }
import ./seats { seats }
import ./swaps { Moves }

fn ridden(deal: Bags, tunnels: List<Int>, legs: [Moves]) -> Ride {
  var ride = Ride(Route { tunnels }, Deal.of(deal) else panic("it has each bag"), :backward)
  for moves in legs { ride.advance(moves, :backward) }
  ride
}

const dealt: Bags = [:leeks, :bananas, :durian, :buns, :mangosteens]

test "a passenger can't tell which of the other bags is which" {
  other: Bags = [:leeks, :mangosteens, :durian, :bananas, :buns]
  legs: [Moves; 1] = [[:stay, :swap(4), :window, :stay, :window]]
  (a, b) = (ridden(dealt, [], legs), ridden(other, [], legs))
  expect seats.filter(seat => seen_from(a, seat) == seen_from(b, seat)) == [0, 2]
}

test "the durian can change hands in a tunnel, and only those two passengers know" {
  stolen: Moves = [:stay, :stay, :swap(4), :stay, :swap(2)]
  (a, b) = (ridden(dealt, [1], [stolen]), ridden(dealt, [1], [[:stay; 5]]))
  expect a.bag_at(4) == some(Bag.durian) and b.bag_at(2) == some(Bag.durian)
  expect seats.filter(seat => seen_from(a, seat) == seen_from(b, seat)) == [0, 1, 3]
}
