// Points on the canvas, in the picture's own units. The numbers aren't taken from art/layout.stet,
// since the tests check that.
import test_tabs { BoundingBox, BrowserTab, TestColor, css }

pub const seat_xs = [230.0, 390.0, 550.0, 710.0, 870.0]

// How many of the window's pixels there are to a unit.
pub fn scale(tab: BrowserTab) -> F64 { tab.bounding_box(css("canvas")).width / 1100.0 }

// Where in the window this part of the picture is.
pub fn in_window(tab: BrowserTab, part: BoundingBox) -> BoundingBox {
  (canvas, unit) = (tab.bounding_box(css("canvas")), scale(tab))
  BoundingBox {
    x: canvas.x + part.x * unit,
    y: canvas.y + part.y * unit,
    width: part.width * unit,
    height: part.height * unit,
  }
}

pub fn click_at(tab: BrowserTab, x: F64, y: F64) {
  unit = scale(tab)
  tab.point_at(css("canvas"), x * unit, y * unit)
  tab.pointer_down()
  tab.pointer_up()
}

pub fn color_at(tab: BrowserTab, x: F64, y: F64) -> TestColor {
  unit = scale(tab)
  tab.color_at(css("canvas"), x * unit, y * unit)
}

// A card's face is cream and its back is blue.
pub fn cards_face_up(tab: BrowserTab) -> List<Bool> {
  seat_xs.map(x => color_at(tab, x - 26.0, 302.0).r > 200)
}
