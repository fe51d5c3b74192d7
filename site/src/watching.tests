// Watching the latest drive again.
import test_tabs { BrowserTab, css, role, wait }
import ./app { make_move, open_day, open_saved }
import ./game { saved_day, smells }
import ./rules/journal { Journal, Step }
import ./views/masthead { before_the_last_move }

with test_tabs

const held_off = "You held off Mr Tan and Auntie Mei, and still have the durian ($15)."
const one_move = Journal { seed: 10, steps: [:play(:stay)] }

fn hauls(tab: BrowserTab) -> List<Text> { tab.texts(css(".ranking :is(.who, b)")) }

test "there's nothing to watch at boarding, and then the first drive plays again" {
  tab = open_day(10)
  tab.press("r")
  expect tab.is_visible("You board with the durian ($15).")
  expect not tab.is_visible("Watch again") and not tab.is_visible("Skip")

  make_move(tab, "Stay put")
  tab.click("Watch again")
  tab.press("s")
  wait(3s)
  expect tab.is_visible("On to Temple Street…") and smells(tab) == ["0", "0", "48", "48", "0"]
  wait(300ms)
  expect tab.is_visible(held_off) and smells(tab) == ["0", "66", "84", "18", "0"]
  expect saved_day(tab) == one_move
}

test "Escape, Skip and a reload each come straight back to the stop" {
  tab = open_day(10)
  make_move(tab, "Stay put")
  for way_out in ["escape", "reload", "skip"] {
    tab.press("r")
    expect tab.is_visible("On to Temple Street…") and saved_day(tab) == one_move
    match way_out {
      "reload" => tab.reload()
      "skip" => tab.click("Skip")
      else => tab.press(way_out)
    }

    expect tab.is_visible(held_off) and smells(tab) == ["0", "66", "84", "18", "0"]
    expect saved_day(tab) == one_move
  }
}

test "an ending is watched again with its search, and the hauls go back meanwhile" {
  tab = open_day(10)
  for _ in 0..3 { make_move(tab, "Stay put") }
  tab.click("Watch again")
  for news in ["On to Ferry Pier…", "Bag check!"] {
    wait(3s)
    expect tab.is_visible(news) and tab.texts(css(".ranking b")) == ["$4", "$4", "$4", "$4", "$4"]
  }

  wait(1s)
  expect tab.is_visible("You were caught with the durian!")
  expect hauls(tab)
    == ["Auntie Mei", "$9", "Mr Tan", "$7", "Uncle Raj", "$6", "Siti", "$5", "You", "$0"]

  // It's gone during the deal, and at boarding.
  tab.click("Next ride")
  for _ in 0..2 {
    tab.press("r")
    expect not tab.is_visible("Watch again") and not tab.is_visible("Skip")
    wait(1300ms)
  }
}

test "during a drive or a search there's no button, and R doesn't start it over" {
  tab = open_day(10)
  for _ in 0..2 { make_move(tab, "Stay put") }
  for key in ["s", "r"] {
    tab.press(key)
    for _ in 0..3 {
      wait(2s)
      expect not tab.is_visible("Watch again")
      tab.press("r")
    }

    wait(500ms)
    expect tab.is_visible("You were caught with the durian!") and tab.is_visible("Watch again")
  }
}

test "a ride whose every drive is watched twice more ends just as it would have" {
  set_time_limit(120s)
  tab = open_day(23)
  for _ in 0..6 {
    make_move(tab, "Swap with Auntie Mei")
    for _ in 0..2 {
      tab.click("Watch again")
      wait(6500ms)
    }
  }

  expect tab.is_visible("You got off with the durian!")
  expect hauls(tab)
    == ["You", "$19", "Siti", "$9", "Mr Tan", "$7", "Uncle Raj", "$6", "Auntie Mei", "$5"]
  expect saved_day(tab) == Journal { seed: 23, steps: List.filled(6, Step.play(:swap(3))) }
}

test "a day stays finished while its last drive is watched again, and the best day stays too" {
  set_time_limit(120s)
  tab = open_saved(before_the_last_move(1))
  make_move(tab, "Stay put")
  finished = saved_day(tab)

  // Counting the day again would replace this.
  expect finished.replay().haul_of(:you).total() > 1
  tab.store(:local, "best-haul", "1")
  tab.click("Watch again")
  wait(7s)
  expect tab.is_visible("Final results") and saved_day(tab) == finished
  expect tab.stored(:local, "best-haul") == "1"

  tab.click("Watch again")
  tab.click("Start a new day")
  expect tab.is_visible("Ride 1 of 5") and not tab.is_visible(role(:dialog))
}

test "watching one drive again doesn't let the next give away that the day is over" {
  set_time_limit(120s)
  tab = open_saved(before_the_last_move(1))
  tab.click("Watch again")
  tab.click("Start a new day")
  tab.click("Keep riding")
  tab.click("Skip")
  tab.click("Stay put")
  tab.click("Start a new day")
  expect tab.is_visible("Keep riding")
}
