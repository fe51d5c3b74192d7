const haul = Haul { shopping: 9, durians: 1 }

test "ordinary shopping adds up, whatever happens to someone else" {
  expect haul.after(:confiscated(1), 2, :buns) == Haul { shopping: 12, durians: 1 }
  expect haul.after(:carried_off(1), 2, :leeks).total() == 25
}

test "getting off with the durian is worth $15" {
  expect haul.after(:carried_off(2), 2, :durian).total() == 39
}

test "being caught costs the shopping, but not a durian that's already home" {
  expect haul.after(:confiscated(2), 2, :durian).total() == 15
}
