const shut: Windows = [false; 5]

test "a new leak smells the same at its own seat and the next one downwind" {
  expect sniff([Whiff(2).drifted(:backward, shut)]) == [0, 0, 48, 48, 0]
  expect sniff([Whiff(3).drifted(:forward, shut)]) == [0, 0, 48, 48, 0]
}

test "the smell lingers and spreads as it fades" {
  whiff = Whiff(1).drifted(:backward, shut).drifted(:backward, shut)
  expect sniff([whiff]) == [0, 18, 36, 18, 0]
  expect sniff([whiff.drifted(:forward, shut)]) == [6, 20, 20, 6, 0]
}

test "what's blown past the end of the bus is gone" {
  expect sniff([Whiff(0).drifted(:forward, shut)]) == [48, 0, 0, 0, 0]
  expect sniff([Whiff(4).drifted(:backward, shut)]) == [0, 0, 0, 0, 48]
}

test "a window airs only its own seat" {
  expect sniff([Whiff(2).drifted(:backward, [false, false, true, false, true])])
    == [0, 0, 12, 48, 0]
}

test "whiffs add up, and clean air has no smell" {
  air = [Whiff(0).drifted(:backward, shut), Whiff(1).drifted(:backward, shut)]
  expect sniff(air) == [48, 96, 48, 0, 0]
  expect sniff([]) == [0, 0, 0, 0, 0]
}
