import test_tabs { BoundingBox, css }
import ../app { open_day }

with test_tabs

fn is_inside(inner: BoundingBox, outer: BoundingBox) -> Bool {
  outer.x <= inner.x
    and inner.x + inner.width <= outer.x + outer.width
    and outer.y <= inner.y
    and inner.y + inner.height <= outer.y + outer.height
}

test "the window's button holds its words on the narrowest phone" {
  tab = open_day(10)
  tab.resize(320, 600)
  button = tab.bounding_box("Open window")
  expect tab.bounding_boxes(css("[aria-label='Open window'] > *")).all(it => is_inside(it, button))
}

test "every control holds what's in it, in a window of any shape" {
  set_time_limit(120s)
  tab = open_day(10)
  var spills = List<Text>()
  for height in [600, 900] {
    for width in [280, 320, 340, 360, 480, 640, 700, 1000, 1280] {
      tab.resize(width, height)
      for control in ["header button", ".plate", ".plate button", ".move"] {
        boxes = tab.bounding_boxes(css(control))
        parts = tab.bounding_boxes(css("{control} > :not(.sr-only)"))
        if not parts.all(part => boxes.any(box => is_inside(part, box))) {
          spills.push("{control} at {width} by {height}")
        }
      }
    }
  }

  expect spills == []
}
