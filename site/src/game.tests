import test_tabs { BrowserTab, css, open_blank_tab, open_tab, role, wait }
import ./rules/journal { Journal, Step }
import ./testing/days { Progress, played }
import ./testing/readings { hauls, hauls_on, saved_day, smells, suspicions }
import ./testing/steps { make_move, open_day, open_saved, store_day }

with test_tabs

test "a reload carries on, and can't take back a move that's still being acted out" {
  tab = open_day(10)
  tab.click("Open window")
  tab.reload()
  expect tab.is_visible("Mr Tan took your bag, and left you the leeks ($1).")
}

test "a second tab follows the first, even in the middle of its own leg" {
  first = open_day(10)
  first.click("Stay put")
  second = open_tab("/")
  expect smells(second) == ["0", "66", "84", "18", "0"]
  make_move(second, "Stay put")
  wait(100ms)
  expect smells(first) == ["0", "24", "104", "86", "1"]
}

test "a tab that slept through another's moves doesn't undo them" {
  tab = open_day(10)
  elsewhere = played(10, :between_rides)
  store_day(tab, elsewhere, is_heard: false)
  tab.click("Open window")
  expect saved_day(tab) == elsewhere and tab.is_visible("You were caught with the durian!")
}

test "a deal that another tab cut short doesn't give away the next leg's ending" {
  tab = open_saved(played(10, :between_rides))
  tab.click("Next ride")
  store_day(tab, played(10, :mid_ride))
  wait(100ms)
  tab.click("Stay put")
  wait(2s)
  expect tab.texts(css(".recap, #outcome h2")) == ["On to Ferry Pier…"]
}

test "opening a day's link again asks before it throws the moves away" {
  tab = open_day(10)
  make_move(tab, "Stay put")
  tab.visit("/?day=10")
  expect tab.is_visible(role(:dialog))
  tab.click("Keep riding")
  tab.reload()
  expect smells(tab) == ["0", "66", "84", "18", "0"] and not tab.is_visible(role(:dialog))
}

fn shows(tab: BrowserTab, kept: Journal) -> Bool {
  replayed = kept.replay()
  tab.is_visible("Ride {replayed.ride_number} of 5")
    and suspicions(tab) == replayed.ride.latest().suspicion.map(level => "{level}")
}

type Answer = yes | no | escape | walk_away

fn give(tab: BrowserTab, answer: Answer) {
  match answer {
    :yes => tab.click("New day")
    :no => tab.click("Keep riding")
    :escape => tab.press("escape")
    :walk_away => tab.visit("/")
  }
}

test "however the page is opened, an unfinished day is given up only for a yes" {
  set_time_limit(120s)
  progress = each(Progress.untouched, :mid_ride, :between_rides, :finished)
  before = played(10, progress)
  tab = open_saved(before)
  for link in [none, some(10), some(23)] {
    is_asked = link is not none and progress is :mid_ride | :between_rides
    for answer in Answer.all {
      if not is_asked and answer != :yes { continue }
      store_day(tab, before)
      tab.visit(if link is some(linked) { "/?day={linked}" } else { "/" })
      expect tab.is_visible(role(:dialog)) == is_asked
      if is_asked { give(tab, answer) }

      after = if link is some(linked) and answer == :yes {
        Journal { seed: linked }
      } else {
        before
      }

      expect saved_day(tab) == after and shows(tab, after) and tab.address() == "/"
    }
  }
}

// Each way of changing the day, as the point at which it's offered and the buttons to press.
const changes: List<(Progress, List<Text>)> = [
  (:mid_ride, ["Stay put"]),
  (:mid_ride, ["Swap with Mr Tan"]),
  (:mid_ride, ["Start a new day", "New day"]),
  (:between_rides, ["Next ride"]),
  (:finished, ["Start a new day"]),
  (:finished, ["Final results", "Play another day"]),
]

test "whatever is done in a tab that has fallen behind, it catches up and overwrites nothing" {
  set_time_limit(120s)
  (progress, buttons) = changes[each(0..changes.size)]
  tab = open_day(10)
  forked = Journal { seed: 10, steps: [:play(:stay), :play(:window)] }
  for elsewhere in [
    forked,
    played(23, :mid_ride),
    played(10, :between_rides),
    played(10, :finished),
  ] {
    behind = played(10, progress)
    if elsewhere == behind { continue }
    store_day(tab, behind)
    tab.reload()
    for index, button in buttons {
      if index == buttons.size - 1 { store_day(tab, elsewhere, is_heard: false) }

      tab.click(button)
    }

    expect saved_day(tab) == elsewhere and shows(tab, elsewhere)
    expect not tab.is_visible(role(:dialog))
  }
}

test "whatever was interrupted before it, a leg is acted out in full before its ending shows" {
  set_time_limit(120s)
  (progress, buttons) = changes[each(0..changes.size)]
  tab = open_day(10)
  for pause in [0ms, 3500ms] {
    store_day(tab, played(10, progress))
    tab.reload()
    for button in buttons { tab.click(button) }
    wait(pause)
    store_day(tab, played(10, :mid_ride))
    wait(100ms)

    // The drive and the search each take 3.2 seconds.
    tab.click("Stay put")
    for second in 1..=7 {
      wait(1s)
      expect tab.texts(css(".news p, #outcome h2")).last() == match second {
        1..=3 => "On to Ferry Pier…"
        4..=6 => "Bag check!"
        else => "You were caught with the durian!"
      }
    }
  }
}

// The page runs as JavaScript and this test as native code, and the two have differed before.
test "the page plays out a saved day just as the rules do here" {
  set_time_limit(120s)
  ride: List<Step> = [
    :play(:window), :play(:swap(1)), :play(:stay), :play(:swap(3)), :play(:stay), :play(:window),
    :board_next,
  ]
  tab = open_day(0)
  for seed in 0..12 {
    save = Journal { seed, steps: [ride; 5].flat_map(steps => steps) }
    store_day(tab, save)
    wait(100ms)
    expected = save.replay()
    expect suspicions(tab) == expected.ride.latest().suspicion.map(level => "{level}")
    expect hauls(tab) == hauls_on(expected)
  }
}

test "a link or a save that makes no sense starts a new day" {
  tab = open_day(10)
  tab.store(:unsent, "journal", `{"seed":10,"steps":[{"play":{"swap":9}}]}`)
  tab.visit("/?day=tuesday")
  expect tab.count(css(".deed", text: "Just boarded")) == 5
}
