test "a shuffle deals each bag once" (seed: Int) {
  var rng = random.new(seed)
  deal = Deal.shuffled(edit rng)
  expect Bag.all.all(bag => deal.bags.has(bag))
}

test "the durian can be dealt to any seat" {
  var rng = random.new(1)
  found = List.filled_by(50, _ => Deal.shuffled(edit rng).durian_seat())
  expect seats.all(seat => found.has(seat))
}

test "there's no deal with two durians, or with none" {
  expect Deal.of([:durian, :durian, :buns, :bananas, :leeks]) is none
  expect Deal.of([:buns; 5]) is none
}

test "there's no deal with another bag twice" {
  expect Deal.of([:durian, :buns, :buns, :bananas, :leeks]) is none
}

test "every one of the 120 deals comes up" {
  var rng = random.new(1)
  expect Set.of(List.filled_by(2000, _ => Deal.shuffled(edit rng).bags)).size == 120
}
