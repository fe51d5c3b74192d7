// What "in view" means. `out_of_view` is README.md's rule, and every test of that rule calls it.
import test_tabs { BoundingBox, BrowserTab, css }
import ./canvas { in_window }

pub type WindowSize = (Int, Int)

pub const small_windows: List<WindowSize> = [
  (320, 550), (375, 553), (360, 640), (568, 270), (568, 320), (640, 280), (780, 280), (1280, 560),
]

// A phone held either way. These are the smallest windows in which the news has to fit too.
pub const phones: List<WindowSize> = [(390, 844), (844, 390)]

pub fn is_at_least(size: WindowSize, width: Int, height: Int) -> Bool {
  size.0 >= width and size.1 >= height
}

pub fn window_of(size: WindowSize) -> BoundingBox {
  BoundingBox { x: 0.0, y: 0.0, width: F64(size.0), height: F64(size.1) }
}

pub fn is_inside(inner: BoundingBox, outer: BoundingBox) -> Bool {
  outer.x <= inner.x
    and inner.x + inner.width <= outer.x + outer.width
    and outer.y <= inner.y
    and inner.y + inner.height <= outer.y + outer.height
}

// The part of the picture from the sign to the floor, and from the first seat to the last.
const bus = BoundingBox { x: 160.0, y: 52.0, width: 780.0, height: 372.0 }

// What a player would have to scroll to, or couldn't read or press.
pub fn out_of_view(tab: BrowserTab, size: WindowSize) -> List<Text> {
  window = window_of(size)
  parts = tab.bounding_boxes(css(".stage, .plate, main > .panel"))
  buttons = tab.bounding_boxes(css("main button"))
  is_news_promised = phones.any(((width, height)) => is_at_least(size, width, height))
  is_clear = [
    ("the page", not tab.overflows_horizontally(css("html"))),
    ("the title", is_inside(tab.bounding_box(css(".masthead")), window)),
    ("the bus", is_inside(in_window(tab, bus), parts[0]) and is_inside(parts[0], window)),
    ("a plate", parts[1..=5].all(it => is_inside(it, window))),
    ("a plate's words", not tab.overflows_horizontally(css(".plate, .plate h2"))),
    ("the panel", not tab.overflows_horizontally(css("main > .panel"))),
    (
      "a button",
      buttons.all(it => is_inside(it, window) and parts.any(part => is_inside(it, part))),
    ),
    ("a covered button", buttons.all(it => buttons.count(other => other.overlaps(it)) == 1)),
    (
      "a short move",
      tab.bounding_boxes(css(".plate > :last-child, .move")).all(it => it.height >= 32.0),
    ),
    ("the news", not is_news_promised or is_news_in(tab, window)),
  ]

  is_clear.filter(it => not it.1).map(it => "{it.0} at {size.0} by {size.1}")
}

fn is_news_in(tab: BrowserTab, window: BoundingBox) -> Bool {
  news = css("main [role=status], #outcome")
  lines = tab.bounding_boxes(css(":is(main [role=status], #outcome) :is(h2, p)"))
  box = tab.bounding_box(news)
  lines.all(it => is_inside(it, box) and is_inside(it, window))
}
