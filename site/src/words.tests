import ./rules/day { staged }
import ./rules/passengers { Passenger }
import ./rules/players { party }
import ./rules/swaps { Moves }

fn recap_of(moves: Moves) -> Text {
  day = staged([], [moves])
  recap(day, day.latest_sighting(:you))
}

test "the recap says what became of the player's move" {
  expect recap_of([:stay, :stay, :swap(3), :window, :stay])
    == "You swapped with Auntie Mei, and got the buns ($3)."
  expect recap_of([:stay, :swap(2), :swap(4), :stay, :window])
    == "Mr Tan took your bag, and left you the bananas ($2)."
  expect recap_of([:stay, :stay, :swap(0), :stay, :stay])
    == "Siti held on tight. You still have the durian ($15)."
  expect recap_of([:window, :swap(0), :swap(0), :stay, :stay])
    == "Siti swapped with someone else first. You still have the durian ($15)."
  expect recap_of([:stay, :stay, :window, :stay, :stay])
    == "You aired your seat, and still have the durian ($15)."
  expect recap_of([:stay; 5]) == "You stayed put with the durian ($15)."
  expect recap_of([:swap(2), :swap(2), :stay, :stay, :swap(2)])
    == "You held off Siti, Mr Tan and Uncle Raj, and still have the durian ($15)."
}

fn deeds(tunnels: List<Int>) -> List<Text> {
  seen = staged(tunnels, [[:swap(1), :window, :stay, :swap(2), :window]]).latest_sighting(:you)
  seats.map(seat => deed(seen, seat))
}

test "deeds give away nothing that a tunnel hid" {
  expect deeds([])
    == ["Swapped bags", "Bag was taken", "Stayed put", "Tried to swap", "Opened window"]
  expect deeds([1]) == ["Unseen", "Opened window", "Stayed put", "Tried to swap", "Opened window"]
}

test "a search that misses is reported" {
  airing: Moves = [:stay, :stay, :window, :stay, :stay]
  day = staged([], [airing, airing, airing])
  expect false_alarm(day, day.latest_sighting(:you))
    == "The conductor searched Auntie Mei’s bag, and found only buns."
  expect false_alarm(day, day.seen_by(:you)[2]) is none
}

test "the forecast counts down to each check, and warns of a tunnel" {
  route = Route { tunnels: [2, 6] }
  expect [1, 2, 3, 4, 5, 6].map(leg => forecast(route, leg)) == [
    "Bag check in 3 stops.",
    "Tunnel ahead: swaps won’t be seen. Bag check in 2 stops.",
    "Bag check at the next stop.",
    "Bag check in 3 stops.",
    "Bag check in 2 stops.",
    "Tunnel ahead: swaps won’t be seen. Last stop next: one more bag check, then everyone gets off.",
  ]
}

test "an ending names who had the durian, and what the player gets" {
  airing: Moves = [:stay, :stay, :window, :stay, :stay]
  dumping: Moves = [:window, :stay, :swap(0), :window, :stay]
  caught = staged(
    [],
    [airing, airing, airing, [:stay; 5], [:stay, :stay, :stay, :window, :window], dumping],
  )
  expect headline(caught) == "Siti was caught with the durian."
  expect reckoning(caught) == "That costs $4 of other shopping. You keep the leeks ($1)."

  escaped = staged([6], [airing, airing, airing, airing, airing, dumping])
  expect headline(escaped) == "Siti got off with the durian."
  expect reckoning(escaped) == "You keep the leeks ($1)."
}

test "a day can be won or shared" {
  first = Standing { passenger: :you, place: 1, haul: Haul {} }
  rival = Standing { passenger: :tan, place: 1, haul: Haul {} }
  expect day_headline(party(1), [first, Standing { ..rival, place: 2 }]) == "You win the day!"
  expect day_headline(party(1), [rival, Standing { ..first, place: 2 }]) == "Mr Tan wins the day"
  expect day_headline(party(1), [first, rival]) == "You and Mr Tan share the day"
  expect day_headline(party(2), [first, Standing { ..rival, place: 2 }]) == "Ana wins the day"
  expect day_headline(party(5), [first, rival]) == "Ana and Ed share the day"
}

test "a fine is the shopping of whoever was caught" {
  var day = Day(10)
  for _ in 0..3 { day.play(:stay) }
  day.board_next()
  while day.is_riding() { day.play(:stay) }

  // The first ride left Siti with $5 and the player with nothing.
  expect headline(day) == "Siti was caught with the durian."
  expect reckoning(day) == "That costs $5 of other shopping. You keep the leeks ($1)."
}

test "among friends, an ending names the players" {
  airing: Moves = [:stay, :stay, :window, :stay, :stay]
  escaped = staged([], [airing; 6], player_count: 2)
  expect headline(escaped) == "Ana got off with the durian."
  expect reckoning(escaped)
    == "That’s $15, and no conductor can take it back. Ben keeps the buns ($3)."

  caught = staged([], [[:stay, :stay, :stay, :window, :stay]; 3], player_count: 4)
  expect headline(caught) == "Ana was caught with the durian."
  expect reckoning(caught)
    == "That costs $4 of other shopping. Di keeps the leeks ($1), Ben the buns ($3) and Cy the mangosteens ($5)."
}

test "a searched bag is called yours only in your own turn" {
  day = staged([], [[:stay, :stay, :window, :stay, :stay]; 3], player_count: 2)
  expect false_alarm(day, day.latest_sighting(:mei))
    == "The conductor searched your bag, and found only buns."
  for watcher in [none, some(Passenger.you)] {
    expect false_alarm(day, day.latest_sighting(watcher))
      == "The conductor searched Ben’s bag, and found only buns."
  }
}
