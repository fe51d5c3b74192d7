import test_tabs { css, open_blank_tab, role, wait }
import ../testing/days { before_the_last_move, day_of, played }
import ../testing/steps { make_move, open_day, open_saved }

with test_tabs

test "the rules open and close, and no move is made behind them" {
  tab = open_day(10)
  tab.click("How to play")
  expect tab.is_visible("Uncle Raj can’t leave a window shut.")
  tab.press("s")
  tab.click("All aboard")
  expect not tab.is_visible(role(:dialog)) and tab.is_visible("You board with the durian ($15).")
}

test "the rules explain playing with friends, and list only the rivals who are aboard" {
  tab = open_saved(day_of(3, []))
  tab.click("How to play")
  expect tab.is_visible("Play with friends, passing one device")
  expect tab.texts(css("dialog li b")) == ["Siti", "Mr Tan"]
}

test "the rules mention Watch again, and list its key" {
  tab = open_day(10)
  tab.click("How to play")
  expect tab.has_text(css("dialog p"), "Press Watch again, or R,")
  tab.click(css("dialog summary"))
  expect tab.has_text(css("dialog details"), "Watch again")
}

test "starting over asks first, and works in the middle of a leg" {
  tab = open_day(10)
  make_move(tab, "Stay put")
  tab.click("Start a new day")
  tab.click("Keep riding")
  expect tab.count(css(".deed", text: "Just boarded")) == 0

  tab.click("Stay put")
  tab.click("Start a new day")
  tab.click("New day")
  wait(5s)
  tab.reload()
  expect tab.count(css(".deed", text: "Just boarded")) == 5
}

test "starting over asks first until the day's ending has been shown" {
  journal = before_the_last_move(played(1, :finished))

  // The ride ends at its first check, which the player can't know until the bag is opened.
  expect journal.replay().ride.legs.size == 3
  tab = open_saved(journal)
  tab.click("Stay put")
  tab.click("Start a new day")
  tab.click("Keep riding")
  tab.click("Skip")
  expect tab.is_visible("Final results")
  tab.click("Start a new day")
  expect tab.is_visible("Ride 1 of 5") and not tab.is_visible(role(:dialog))
}

test "muting lasts through a reload" {
  tab = open_day(10)
  expect tab.attribute("Mute", "aria-pressed") == "false"
  tab.click("Mute")
  tab.reload()
  expect tab.attribute("Mute", "aria-pressed") == "true"
}
