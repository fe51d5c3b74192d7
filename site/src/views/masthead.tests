import test_tabs { css, role, wait }
import ../app { make_move, open_day }

with test_tabs

test "the rules open and close, and no move is made behind them" {
  tab = open_day(10)
  tab.click("How to play")
  expect tab.is_visible("Uncle Raj can’t leave a window shut.")
  tab.press("s")
  tab.click("All aboard")
  expect not tab.is_visible(role(:dialog)) and tab.is_visible("You board with the durian ($15).")
}

test "starting over asks first, and works in the middle of a leg" {
  tab = open_day(10)
  make_move(tab, "Stay put")
  tab.click("Start a new day")
  tab.click("Keep riding")
  expect tab.count(css(".deed", text: "Just boarded")) == 0

  tab.click("Stay put")
  tab.click("Start a new day")
  tab.click("New day")
  wait(5s)
  tab.reload()
  expect tab.count(css(".deed", text: "Just boarded")) == 5
}

test "muting lasts through a reload" {
  tab = open_day(10)
  expect tab.attribute("Mute", "aria-pressed") == "false"
  tab.click("Mute")
  tab.reload()
  expect tab.attribute("Mute", "aria-pressed") == "true"
}
