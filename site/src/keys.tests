import test_tabs { css, wait }
import ./app { open_day }

with test_tabs

fn recap_after(key: Str) -> List<Text> {
  tab = open_day(10)
  tab.press(key)
  tab.press("escape")
  recap = tab.texts(css(".recap"))
  tab.close()
  recap
}

test "the keys make the same moves as the buttons, and Escape skips" {
  expect recap_after("2") == ["You swapped with Mr Tan, and got the leeks ($1)."]
  expect recap_after("w") == ["Mr Tan took your bag, and left you the leeks ($1)."]
  expect recap_after("s")
    == ["You held off Mr Tan and Auntie Mei, and still have the durian ($15)."]
}

test "the number of the player's own seat does nothing" {
  expect recap_after("3") == ["You board with the durian ($15)."]
}

test "a key that's held makes one move" {
  tab = open_day(10)
  tab.key_down("s")
  wait(4s)
  tab.key_repeat("s")
  expect tab.texts(css(".next text:not(.note)")) == ["Clock Tower"] and not tab.is_visible("Skip")
}
