// What's in view, in windows of every size.
import test_tabs { BoundingBox, BrowserTab, css, wait }
import ./app { open_day, open_saved }
import ./friends { day_of, five }
import ./views/controls { is_inside }

with test_tabs

pub type WindowSize = (Int, Int)

pub const small_windows: List<WindowSize> = [
  (320, 550), (375, 553), (360, 640), (568, 270), (568, 320), (640, 280), (780, 280), (1280, 560),
]

// What a player would have to scroll to, or couldn't press.
pub fn out_of_view(tab: BrowserTab, size: WindowSize) -> List<Text> {
  window = BoundingBox { x: 0.0, y: 0.0, width: F64(size.0), height: F64(size.1) }
  var faults = List<Text>()
  if not tab.bounding_boxes(css(".masthead, .stage, .plate")).all(it => is_inside(it, window)) {
    faults.push("the bus")
  }

  if not tab.bounding_boxes(css("main button")).all(it => is_inside(it, window)) {
    faults.push("a button")
  }

  faults.map(fault => "{fault} at {size.0} by {size.1}")
}

test "in each small window, a lone player has everything in view until they're caught" {
  set_time_limit(120s)
  size = small_windows[each(0..small_windows.size)]
  tab = open_day(10)
  tab.resize(size.0, size.1)
  for _ in 0..3 {
    expect out_of_view(tab, size) == []
    tab.click("Stay put")
    expect out_of_view(tab, size) == [] and tab.is_visible("Skip")
    wait(4s)
  }

  expect out_of_view(tab, size) == [] and tab.is_visible("Bag check!")
  wait(3s)
  expect out_of_view(tab, size) == [] and tab.is_visible("You were caught with the durian!")
  expect tab.is_visible("Next ride") and tab.is_visible("Watch again")
}

// Everyone stays put, and the drive is still under way afterward.
fn play_a_stop(tab: BrowserTab, size: WindowSize, names: [Text]) {
  for name in names {
    expect out_of_view(tab, size) == []
    tab.click("I'm {name}")
    expect out_of_view(tab, size) == []
    tab.press("s")
  }

  expect out_of_view(tab, size) == [] and tab.is_visible("Skip")
}

test "in each small window, five friends have everything in view until Ana is caught" {
  set_time_limit(120s)
  size = small_windows[each(0..small_windows.size)]
  tab = open_saved(day_of(5, []))
  tab.resize(size.0, size.1)
  for _ in 0..3 {
    play_a_stop(tab, size, five)
    wait(4s)
  }

  expect out_of_view(tab, size) == [] and tab.is_visible("Bag check!")
  wait(3s)
  expect out_of_view(tab, size) == [] and tab.is_visible("Ana was caught with the durian.")
}

test "in each small window, two friends have everything in view at the first stop" {
  set_time_limit(120s)
  size = small_windows[each(0..small_windows.size)]
  tab = open_saved(day_of(2, []))
  tab.resize(size.0, size.1)
  play_a_stop(tab, size, ["Ana", "Ben"])
  wait(4s)
  expect out_of_view(tab, size) == [] and tab.is_visible("Pass to Ana")
}
