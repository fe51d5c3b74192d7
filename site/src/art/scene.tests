test "the picture shows the player's own card, and gives away no other" (seed: Int) {
  day = Day(seed)
  scene = waiting(day, day.seen_by(:you)[0])
  expect scene.cards.map(card => card.bag)
    == [none, none, some(day.ride.latest().deal.bags[2]), none, none]
  expect scene.cards.map(card => card.face_up) == [0.0, 0.0, 1.0, 0.0, 0.0]
}

test "the conductor stands beside his suspect, and looks at them" {
  expect standing_by(0) == Conductor { x: 310.0, gaze: -1.0 }
  expect standing_by(4) == Conductor { x: 790.0, gaze: 1.0 }
}

test "each passenger is drawn in their own seat, with its smell" {
  day = Day(10)
  figures = waiting(day, day.latest_sighting(:you)).figures
  expect figures.map(figure => figure.passenger) == [:siti, :tan, :you, :mei, :raj]
  expect figures.map(figure => figure.smell) == [0.0, 0.0, 48.0, 48.0, 0.0]
}
