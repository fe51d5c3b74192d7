import test_tabs { BoundingBox, css }
import ../app { open_day }

with test_tabs

fn is_inside(inner: BoundingBox, outer: BoundingBox) -> Bool {
  outer.x <= inner.x
    and inner.x + inner.width <= outer.x + outer.width
    and outer.y <= inner.y
    and inner.y + inner.height <= outer.y + outer.height
}

test "the window's button holds its words on the narrowest phone" {
  tab = open_day(10)
  tab.resize(320, 600)
  button = tab.bounding_box("Open window")
  expect tab.bounding_boxes(css("[aria-label='Open window'] > *")).all(it => is_inside(it, button))
}
