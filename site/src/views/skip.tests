import test_tabs { BoundingBox, BrowserTab, css, wait }
import ../app { open_day }

with test_tabs

// Taps whatever is now in the middle of `box`.
fn tap_in(tab: BrowserTab, box: BoundingBox) {
  tab.finger_down(css("html"), box.x + box.width / 2.0, box.y + box.height / 2.0)
  tab.finger_up()
}

test "a tap on Skip just after the search has ended doesn't throw the ending away" {
  set_time_limit(120s)
  tab = open_day(10)
  tab.resize(390, 844)
  for _ in 0..2 {
    tab.click("Stay put")
    wait(4s)
  }

  for button in ["Stay put", "Watch again"] {
    tab.tap(button)
    wait(6300ms)
    skip = tab.bounding_box("Skip")
    wait(200ms)
    tap_in(tab, skip)
    expect tab.is_visible("Ride 1 of 5") and tab.is_visible("You were caught with the durian!")
  }

  wait(1s)
  tab.tap("Next ride")
  expect tab.is_visible("Ride 2 of 5")
}
