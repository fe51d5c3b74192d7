import test_tabs { BrowserTab, css, wait }
import ./testing/days { day_of }
import ./testing/readings { cover, saved_day }
import ./testing/steps { open_day, open_saved, take_turn }

with test_tabs

fn recap_after(key: Str) -> List<Text> {
  tab = open_day(10)
  tab.press(key)
  tab.press("escape")
  recap = tab.texts(css(".recap"))
  tab.close()
  recap
}

test "the keys make the same moves as the buttons, and Escape skips" {
  expect recap_after("2") == ["You swapped with Mr Tan, and got the leeks ($1)."]
  expect recap_after("w") == ["Mr Tan took your bag, and left you the leeks ($1)."]
  expect recap_after("s")
    == ["You held off Mr Tan and Auntie Mei, and still have the durian ($15)."]
}

test "the number of the player's own seat does nothing" {
  expect recap_after("3") == ["You board with the durian ($15)."]
}

test "a key that's held makes one move" {
  tab = open_day(10)
  tab.key_down("s")
  wait(4s)
  tab.key_repeat("s")
  expect tab.texts(css(".next text:not(.note)")) == ["Clock Tower"] and not tab.is_visible("Skip")
}

// Stet itself drops a double click's second half if another control has come under it.
test "a double click on a move, a cover or Skip does one thing" {
  tab = open_saved(day_of(2, []))
  tab.double_click("I'm Ana")
  expect cover(tab) == [] and saved_day(tab) == day_of(2, [])
  tab.double_click("Stay put")
  expect cover(tab) == ["Pass to Ben"]
  tab.click("I'm Ben")
  tab.double_click("Stay put")
  expect tab.is_visible("On to Temple Street…") and saved_day(tab) == day_of(2, [:stay, :stay])
  tab.double_click("Skip")
  expect cover(tab) == ["Pass to Ana"]
}

// The first click closes the rules, and the second lands on `target`.
fn click_through_help(tab: BrowserTab, target: Str) {
  box = tab.bounding_box(target)
  tab.click("How to play")
  help = tab.bounding_box(css("dialog"))
  (x, y) = (box.x + box.width / 2.0 - help.x, box.y + box.height / 2.0 - help.y)
  tab.point_at(css("dialog"), x, y)
  tab.double_click(css("dialog"))
  expect tab.count(css("dialog")) == 0
}

test "wherever a double click's second half lands, it neither uncovers a turn nor moves in one" {
  tab = open_saved(day_of(5, []))

  // This leaves the rules well below the bus.
  tab.resize(1280, 2600)
  click_through_help(tab, "I'm Di")
  expect cover(tab) == ["Pass to Di"]
  tab.click("I'm Di")
  for target in ["Stay put", "Open window", "Swap with Cy", css("canvas")] {
    click_through_help(tab, target)
  }

  expect cover(tab) == [] and saved_day(tab) == day_of(5, [])
}

test "a held key neither uncovers the next turn nor moves in it" {
  key = each("s", "enter", "space")
  tab = open_saved(day_of(2, []))
  tab.click("I'm Ana")
  tab.focus("Stay put")
  tab.key_down(key)
  for _ in 0..3 { tab.key_repeat(key) }
  tab.key_up(key)
  expect cover(tab) == ["Pass to Ben"] and saved_day(tab) == day_of(2, [:stay])

  // This time it's held from the drive until the cover has come.
  take_turn(tab, "Ben", "Stay put")
  tab.key_down(key)
  wait(4s)
  tab.key_repeat(key)
  tab.key_up(key)
  expect cover(tab) == ["Pass to Ana"] and tab.is_focused("I'm Ana")

  // And now it's held from the cover into the turn.
  tab.key_down(key)
  if key != "enter" { tab.click("I'm Ana") }
  tab.focus("Stay put")
  tab.key_repeat(key)
  tab.key_up(key)
  expect cover(tab) == [] and saved_day(tab) == day_of(2, [:stay, :stay])
}
