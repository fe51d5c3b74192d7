import test_tabs { BoundingBox, BrowserTab, TestColor, css, open_blank_tab, wait }
import ./rules/day { Day }
import ./rules/journal { Journal }
import ./rules/seats { seats }
import ./rules/swaps { Move }
import ./testing/readings { Appearance, appearance, hauls, hauls_on, smells, suspicions }
import ./testing/steps { board_next, make_move, open_day, open_saved }
import ./words

with test_tabs

test "the first screen shows the player's bag, the first whiff and what's ahead" {
  tab = open_day(10)
  expect tab.texts(css(".plate h2")) == ["Siti", "Mr Tan", "You", "Auntie Mei", "Uncle Raj"]
  expect smells(tab) == ["0", "0", "48", "48", "0"]
  expect tab.texts(css(".suspect h2")) == ["Auntie Mei"]
  expect tab.texts(css(".news p")) == [
    "You board with the durian ($15).",
    "Staying put stops thieves, but only a window hides the smell.",
    "Bag check in 3 stops.",
  ]
}

test "staying put keeps the durian, and the smell and suspicion build up" {
  tab = open_day(10)
  make_move(tab, "Stay put")
  expect tab.is_visible("You held off Mr Tan and Auntie Mei, and still have the durian ($15).")
  expect tab.texts(css(".deed"))
    == ["Stayed put", "Tried to swap", "Stayed put", "Tried to swap", "Stayed put"]

  // The wind blew forward. The first whiff is now 18, 36 and 18, and the second is 48 and 48.
  expect smells(tab) == ["0", "66", "84", "18", "0"]
  expect suspicions(tab) == ["0", "66", "108", "42", "0"]
  expect tab.texts(css(".suspect h2")) == ["You"]

  // A full bar is 120 of smell, or 200 of suspicion.
  expect tab.count(css(".mine .smell [style*='width: 70%']")) == 1
  expect tab.count(css(".mine .suspicion [style*='width: 54%']")) == 1
}

test "a window airs the seat and loses the bag, and the conductor's eye follows the bag" {
  tab = open_day(10)
  make_move(tab, "Open window")
  expect tab.is_visible("Mr Tan took your bag, and left you the leeks ($1).")
  expect smells(tab) == ["0", "66", "21", "18", "0"]
  expect suspicions(tab) == ["0", "45", "66", "42", "0"]
}

test "a swap button swaps with the passenger above it" {
  tab = open_day(10)
  make_move(tab, "Swap with Mr Tan")
  expect tab.is_visible("You swapped with Mr Tan, and got the leeks ($1).")
  expect tab.texts(css(".holding")) == ["leeks"]
  expect tab.texts(css(".plate:nth-child(2) .sr-only")) == ["Has the durian ($15)"]
}

test "a leg's outcome is held back until the bus has pulled in" {
  tab = open_day(10)
  tab.click("Open window")
  wait(3s)
  expect tab.texts(css(".news p")) == ["On to Temple Street…"]
  expect tab.texts(css(".holding")) == ["durian"]
  wait(300ms)
  expect tab.texts(css(".holding")) == ["leeks"]
  expect not tab.is_visible("Skip")
}

test "a double click makes one move, and a skipped leg doesn't cut the next one short" {
  tab = open_day(10)
  tab.double_click("Stay put")
  wait(2s)
  tab.click("Skip")
  expect tab.is_visible("Tunnel ahead: swaps won’t be seen. Bag check in 2 stops.")
  tab.click("Stay put")
  wait(2s)
  expect tab.is_visible("Into the tunnel…")
}

// The player stays put for four legs, which take in both tunnels and the first search.
fn appearances(seed: Int) -> List<Appearance> {
  tab = open_day(seed)
  tab.set_reduced_motion(true)
  wait(1s)
  var all = [appearance(tab)].list()
  for leg in 1..=4 {
    tab.click("Stay put")
    for _ in 0..if leg == 3 { 2 } else { 1 } {
      wait(1500ms)
      all.push(appearance(tab))
      wait(2s)
    }

    wait(1s)
    all.push(appearance(tab))
  }

  tab.close()
  all
}

fn after_four_legs(seed: Int) -> Day {
  var day = Day(seed)
  for _ in 0..4 { day.play(:stay) }
  day
}

// To find another pair, group a million seeds by their sightings after these four legs.
test "the page is the same on two days that differ only in what the player can't see" {
  set_time_limit(120s)
  (one, other) = (802_122, 1_143_441)
  (a, b) = (after_four_legs(one), after_four_legs(other))
  expect a.seen_by(:you) == b.seen_by(:you) and a.ride.route == b.ride.route
  expect a.ride.latest().deal.durian_seat() != b.ride.latest().deal.durian_seat()
  expect [2, 4].all(leg => a.ride.legs[leg].partners != b.ride.legs[leg].partners)
  expect appearances(one) == appearances(other)
}

// The page on the way to the first check, and while the conductor makes everyone wait.
fn suspense(seed: Int) -> List<Appearance> {
  tab = open_saved(Journal { seed, steps: [:play(:stay), :play(:stay)] })
  tab.set_reduced_motion(true)
  tab.click("Stay put")
  all = List.filled_by(3, _ => {
    wait(1500ms)
    appearance(tab)
  })

  tab.close()
  all
}

test "until a searched bag is turned over, the page doesn't show whether the ride is over" {
  set_time_limit(120s)
  (one, other) = (2501, 9506)
  expect [one, other].count(seed => after_four_legs(seed).is_riding()) == 1
  expect suspense(one) == suspense(other)
}

fn label_of(day: Day, move: Move) -> Text {
  match move {
    :stay => "Stay put"
    :window => "Open window"
    :swap(seat) => "Swap with {day.passenger_in(seat).label}"
  }
}

test "all day, the gauges, the player's bag, the news and the hauls are the ride's own" {
  set_time_limit(120s)
  tab = open_day(23)
  var day = Day(23)
  while not day.is_over() {
    if not day.is_riding() {
      day.board_next()
      board_next(tab)
    }

    me = day.seat_of(:you)
    moves: [Move; 3] = [:stay, :swap((me + 1) % 5), :window]
    move = moves[day.ride.legs.size % 3]
    day.play(move)

    // Only the news changes while the bus is driving.
    evidence = css(".plate, aside")
    before = (tab.texts(evidence), tab.count(css("aside *")))
    tab.click(label_of(day, move))
    expect (tab.texts(evidence), tab.count(css("aside *"))) == before
    tab.click("Skip")

    leg = day.ride.latest()
    expect smells(tab) == leg.smell.map(level => "{level}")
    expect suspicions(tab) == leg.suspicion.map(level => "{level}")
    if day.is_riding() {
      expect tab.texts(css(".holding")) == [leg.deal.bags[me].label]
      expect tab.texts(css(".recap")) == [words.recap(day, day.latest_sighting(:you))]
    }

    // These compare moves, which the page's JavaScript has got wrong before.
    expect tab.texts(css(".deed")) == seats.map(seat => words.deed(day.latest_sighting(:you), seat))
    expect tab.count(css(".trail .aired"))
      == day.ride.legs.sum(it => it.moves.count(made => made == :window))

    expect hauls(tab) == hauls_on(day)
  }
}

test "nothing that a restless player does breaks the page" {
  set_time_limit(120s)
  open_day(10).run_random_steps(60)
}
