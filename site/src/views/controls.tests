import test_tabs { BoundingBox, BrowserTab, css }
import ../rules/journal { Journal }
import ../rules/players { Players }
import ../rules/swaps { Move }
import ../testing/canvas { in_window }
import ../testing/days { day_of, di_swaps, heist, one_move }
import ../testing/steps { open_day, open_saved }
import ../windows { small_windows }

with test_tabs

pub fn is_inside(inner: BoundingBox, outer: BoundingBox) -> Bool {
  outer.x <= inner.x
    and inner.x + inner.width <= outer.x + outer.width
    and outer.y <= inner.y
    and inner.y + inner.height <= outer.y + outer.height
}

test "the window's button holds its words on the narrowest phone" {
  tab = open_day(10)
  tab.resize(320, 600)
  button = tab.bounding_box("Open window")
  expect tab.bounding_boxes(css("[aria-label='Open window'] > *")).all(it => is_inside(it, button))
}

test "every control holds what's in it, in a window of any shape" {
  set_time_limit(120s)
  tab = open_day(10)
  var spills = List<Text>()
  for height in [600, 900] {
    for width in [280, 320, 340, 360, 480, 640, 700, 1000, 1280] {
      tab.resize(width, height)
      for control in ["header button", ".plate", ".plate button", ".move"] {
        boxes = tab.bounding_boxes(css(control))
        parts = tab.bounding_boxes(css("{control} > :not(.sr-only)"))
        if not parts.all(part => boxes.any(box => is_inside(part, box))) {
          spills.push("{control} at {width} by {height}")
        }
      }
    }
  }

  expect spills == []
}

const widest_names = Players {
  names: ["WWWWWWWWWW", "Bartholome", "榴莲榴莲榴莲榴莲榴莲", "MMMMMMMMMM", "Emma"],
}

fn is_in_view(tab: BrowserTab, width: Int, height: Int) -> Bool {
  window = BoundingBox { x: 0.0, y: 0.0, width: F64(width), height: F64(height) }
  tab.bounding_boxes(css(".stage, .plate, main button, .news p")).all(it => is_inside(it, window))
    and not tab.overflows_horizontally(css("html, .plate, .plate h2, .controls"))
}

test "on a phone held either way, the bus and every move or cover button are in view together" {
  set_time_limit(120s)
  (width, height) = each((844, 390), (390, 844))
  alone = open_day(10)
  alone.resize(width, height)
  expect is_in_view(alone, width, height)
  alone.close()

  // There's most to say just after a search, with a tunnel ahead.
  searched = day_of(5, heist[..3].flat_map(moves => moves))
  tab = open_saved(Journal { ..searched, players: widest_names })
  tab.resize(width, height)
  for _ in 0..5 {
    expect is_in_view(tab, width, height)
    tab.click(css(".uncover"))
    expect is_in_view(tab, width, height)
    tab.click("Stay put")
  }

  expect is_in_view(tab, width, height) and tab.is_visible("Skip")
}

test "on a phone held either way, Watch again is in view with the bus and the other buttons" {
  set_time_limit(120s)
  (width, height) = each((844, 390), (390, 844))
  eds_cover = day_of(5, [Move.stay; 5][..] + [:window])
  ending = day_of(5, heist.flat_map(moves => moves))
  for journal in [one_move, eds_cover, day_of(5, di_swaps), ending] {
    tab = open_saved(journal)
    tab.resize(width, height)
    if tab.is_visible("I'm Di") { tab.click("I'm Di") }
    button = tab.bounding_box("Watch again")
    expect is_inside(button, tab.bounding_box(css(".stage"))) and is_in_view(tab, width, height)

    // It's clear of the sign, which ends at 716, and of the passengers, who begin at 188.
    corner = in_window(tab, BoundingBox { x: 716.0, y: 0.0, width: 384.0, height: 188.0 })
    expect button.x > corner.x and button.y + button.height < corner.y + corner.height
    tab.close()
  }
}

test "the cover's button is never where a move or Skip was" {
  set_time_limit(120s)
  sizes = small_windows + [(844, 390), (667, 375), (390, 844), (320, 600), (720, 900), (1280, 800)]
  (width, height) = sizes[each(0..sizes.size)]
  tab = open_saved(day_of(2, [:stay]))
  tab.resize(width, height)
  button = tab.bounding_box("I'm Ben")
  tab.click("I'm Ben")
  expect not tab.bounding_boxes(css(".stage, main button")).any(it => it.overlaps(button))
  tab.press("s")
  expect not tab.bounding_box("Skip").overlaps(button)
}

test "the longest names fit over the chart" {
  tab = open_saved(Journal { seed: 10, players: widest_names })
  chart = tab.bounding_box(css(".trail"))
  expect tab.bounding_boxes(css(".trail .slanted")).count(it => is_inside(it, chart)) == 5
}
