import test_tabs { BoundingBox, BrowserTab, css, wait }
import ../rules/journal { Journal }
import ../rules/swaps { Move }
import ../testing/days { day_of, one_move }
import ../testing/in_view { phones, small_windows }
import ../testing/steps { open_day, open_saved }

with test_tabs

// Taps whatever is now in the middle of `box`.
fn tap_in(tab: BrowserTab, box: BoundingBox) {
  tab.finger_down(css("html"), box.x + box.width / 2.0, box.y + box.height / 2.0)
  tab.finger_up()
}

test "a tap on Skip just after the search has ended doesn't throw the ending away" {
  set_time_limit(120s)
  tab = open_day(10)
  tab.resize(390, 844)
  for _ in 0..2 {
    tab.click("Stay put")
    wait(4s)
  }

  for button in ["Stay put", "Watch again"] {
    tab.tap(button)
    wait(6300ms)
    skip = tab.bounding_box("Skip")
    wait(200ms)
    tap_in(tab, skip)
    expect tab.is_visible("Ride 1 of 5") and tab.is_visible("You were caught with the durian!")
  }

  wait(1s)
  tab.tap("Next ride")
  expect tab.is_visible("Ride 2 of 5")
}

// A stop, a cover, and an ending alone and with friends.
fn places() -> List<Journal> {
  [one_move, day_of(2, [Move.stay; 2]), day_of(1, [Move.stay; 3]), day_of(5, [Move.stay; 15])]
}

test "wherever Skip was, a press there half a second after it has gone does nothing" {
  set_time_limit(300s)
  tab = open_saved(places()[each(0..4)], has_touch: true)
  for (width, height) in small_windows + phones + [(1280, 800), (1920, 1000)] {
    tab.resize(width, height)
    before = tab.screen()
    tab.press("r")
    skip = tab.bounding_box("Skip")
    tab.press("escape")
    wait(500ms)
    tap_in(tab, skip)
    for x in [skip.x + 1.0, skip.x + skip.width - 1.0] {
      for y in [skip.y + 1.0, skip.y + skip.height - 1.0] {
        tab.point_at(css("html"), x, y)
        tab.pointer_down()
        tab.pointer_up()
      }
    }

    expect (width, height, tab.screen()) == (width, height, before)
  }
}

test "a late finger does nothing even if it's slow to lift, and Enter works at once" {
  tab = open_saved(day_of(1, [Move.stay; 3]), has_touch: true)
  tab.resize(390, 844)
  tab.press("r")
  skip = tab.bounding_box("Skip")
  tab.press("escape")
  expect skip.overlaps(tab.bounding_box("Next ride"))
  wait(450ms)
  tab.finger_down(css("html"), skip.x + skip.width / 2.0, skip.y + skip.height / 2.0)
  wait(250ms)
  tab.finger_up()
  expect tab.is_visible("Ride 1 of 5")

  tab.press("r")
  tab.press("escape")
  tap_in(tab, skip)
  tab.press("enter")
  expect tab.is_visible("Ride 2 of 5")
}
