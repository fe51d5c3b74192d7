import test_tabs { BoundingBox, BrowserTab, css }
import ../testing/days { day_of }
import ../testing/in_view { is_inside, phones, small_windows }
import ../testing/steps { open_day, open_saved }

with test_tabs

test "the window's button holds its words on the narrowest phone" {
  tab = open_day(10)
  tab.resize(320, 600)
  button = tab.bounding_box("Open window")
  expect tab.bounding_boxes(css("[aria-label='Open window'] > *")).all(it => is_inside(it, button))
}

test "every control holds what's in it, in a window of any shape" {
  set_time_limit(120s)
  tab = open_day(10)
  var spills = List<Text>()
  for height in [600, 900] {
    for width in [280, 320, 340, 360, 480, 640, 700, 1000, 1280] {
      tab.resize(width, height)
      for control in ["header button", ".plate", ".plate button", ".move"] {
        boxes = tab.bounding_boxes(css(control))
        parts = tab.bounding_boxes(css("{control} > :not(.sr-only)"))
        if not parts.all(part => boxes.any(box => is_inside(part, box))) {
          spills.push("{control} at {width} by {height}")
        }
      }
    }
  }

  expect spills == []
}

test "the cover's button is never where a move or Skip was" {
  set_time_limit(120s)
  sizes = small_windows + phones + [(667, 375), (320, 600), (720, 900), (1280, 800)]
  (width, height) = sizes[each(0..sizes.size)]
  tab = open_saved(day_of(2, [:stay]))
  tab.resize(width, height)
  button = tab.bounding_box("I'm Ben")
  tab.click("I'm Ben")
  expect not tab.bounding_boxes(css(".stage, main button")).any(it => it.overlaps(button))
  tab.press("s")
  expect not tab.bounding_box("Skip").overlaps(button)
}
