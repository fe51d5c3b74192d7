import ./players { party }

test "any journal can be replayed, and reads back as it was saved" (journal: Journal) {
  expect journal.replay().seed == journal.seed
  expect json.try_decode<Journal>(json.encode(journal)) == journal
}

test "a step that's out of turn is ignored" {
  stay = Step.play(:stay)
  untidy = Journal {
    seed: 10,
    steps: [:board_next, stay, stay, stay, stay, :board_next, :board_next],
  }

  expect untidy.replay() == Journal { seed: 10, steps: [stay, stay, stay, :board_next] }.replay()
}

test "a save from before there were players is a lone player's" {
  text = `{"seed":10,"steps":[{"play":"window"},{"play":{"swap":1}},"board_next"]}`
  expect json.decode<Journal>(text) == Journal {
    seed: 10,
    steps: [:play(:window), :play(:swap(1)), :board_next],
    players: party(1),
  }
}

test "a save can't have one name, or more than there are seats" {
  for count in 0..=6 {
    names = json.encode(List.filled_by(count, n => "P{n}"))
    read = json.try_decode<Journal>(`{"seed":10,"players":{"names":` + names + `}}`)
    expect (read is none) == (count is 1 | 6)
  }
}

// A save or a link has only a seed and the player's moves, so any change to the dice, the rivals or
// the smell rewrites the days that people already have. If that's meant, update the number.
test "a seed and the same moves keep giving the same day" {
  moves: [Move; 4] = [:swap(1), :window, :stay, :swap(3)]
  var checksum = 0
  for seed in 0..100 {
    var day = Day(seed)
    while not day.is_over() {
      day.board_next()
      day.play(moves[(seed + day.ride.legs.size) % 4])
      leg = day.ride.latest()
      text = "{json.encode(leg.moves)} {json.encode(leg.suspicion)} {leg.deal.bags[0].name}"
      for byte in text.bytes { checksum = (checksum * 31 + Int(byte)) % 1_000_000_007 }
    }
  }

  expect checksum == 437869207
}
