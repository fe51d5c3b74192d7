test "a swap takes the bag of someone who is at their window" {
  expect pair_up([:swap(3), :stay, :stay, :window, :stay]) == [3, 1, 2, 0, 4]
}

test "staying put stops a swap" {
  expect pair_up([:swap(1), :stay, :swap(1), :window, :window]) == no_swaps
}

test "two passengers who reach for each other swap once" {
  expect pair_up([:stay, :swap(4), :stay, :stay, :swap(1)]) == [0, 4, 2, 3, 1]
}

test "the shorter reach gets the bag, and a tie goes to the front" {
  expect pair_up([:swap(3), :stay, :stay, :window, :swap(3)]) == [0, 1, 2, 4, 3]
  expect pair_up([:swap(2), :stay, :window, :stay, :swap(2)]) == [2, 1, 0, 3, 4]
}

test "a passenger whose bag is taken first misses their own swap" {
  expect pair_up([:swap(1), :swap(4), :stay, :stay, :window]) == [1, 0, 2, 3, 4]
}

test "reaching for your own seat does nothing" {
  expect pair_up([:swap(0), :window, :window, :window, :window]) == no_swaps
}

test "two swaps can happen at one stop" {
  partners = pair_up([:swap(4), :swap(2), :window, :stay, :window])
  expect swapped([10, 11, 12, 13, 14], partners) == [14, 12, 11, 13, 10]
}
