test "any journal can be replayed, and reads back as it was saved" (journal: Journal) {
  expect journal.replay().seed == journal.seed
  expect json.try_decode<Journal>(json.encode(journal)) == journal
}

test "a step that's out of turn is ignored" {
  stay = Step.play(:stay)
  untidy = Journal {
    seed: 10,
    steps: [:board_next, stay, stay, stay, stay, :board_next, :board_next],
  }

  expect untidy.replay() == Journal { seed: 10, steps: [stay, stay, stay, :board_next] }.replay()
}
