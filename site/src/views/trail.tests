import test_tabs { BrowserTab, css, wait }
import ../rules/journal { Journal }
import ../rules/players { Players }
import ../testing/in_view { is_inside }
import ../testing/steps { make_move, open_day, open_saved }

with test_tabs

fn attribute(tab: BrowserTab, selector: Str, name: Str) -> Text {
  tab.attribute(css(selector), name) else panic("there's no {name}")
}

test "the route marks its tunnels, its checks and the next stop" {
  tab = open_day(10)
  expect tab.texts(css(".tunnel text:not(.note)")) == ["Clock Tower", "Pepper Hill"]
  expect tab.texts(css(".stop:has(.check) text:not(.note)")) == ["Ferry Pier", "Terminus"]
  expect tab.texts(css(".trail .name")) == ["Siti", "Tan", "You", "Mei", "Raj"]
  expect tab.texts(css(".next text")) == ["Temple Street"]
}

test "a leg adds a row with its smell, its windows and its swaps" {
  tab = open_day(10)
  make_move(tab, "Open window")

  // The smell is 0, 66, 21, 18 and 0, and a radius is 1.2 times its square root.
  row = ".evidence + .evidence"
  radii = [1, 2, 3, 4, 5].map(n => attribute(tab, "{row} circle:nth-of-type({n})", "r"))
  expect radii == ["0.0", "9.7", "5.5", "5.1", "0.0"]
  expect attribute(tab, "{row} .aired", "x") == "168"
  expect attribute(tab, "{row} .swap + .swap", "d") == "M178 70 V96 C178 109 142 109 142 122"
}

test "the durian's way and the hidden swaps show only once the ride is over" {
  tab = open_day(10)
  make_move(tab, "Stay put")
  make_move(tab, "Stay put")
  tab.click("Stay put")
  wait(4s)
  expect tab.is_visible("Bag check!")
  expect tab.count(css(".trail :is(.durian, .swap, .search)")) == 0
  tab.click("Skip")
  expect tab.count(css(".trail .unseen")) == 2
  expect tab.count(css(".trail .durian")) == 4
  expect attribute(tab, ".trail .search", "transform") == "translate(178 224)"
}

test "the durian's thread crosses over with a swap" {
  tab = open_day(10)
  make_move(tab, "Open window")
  while not tab.is_visible("Next ride") { make_move(tab, "Stay put") }
  expect tab.count(css(".trail .durian[d='M178 70 V96 C178 109 142 109 142 122']")) == 1
}

test "names of ten letters fit over the chart, and a short one slants with them" {
  names: List<Text> = ["WWWWWWWWWW", "Bartholome", "榴莲榴莲榴莲榴莲榴莲", "MMMMMMMMMM", "Emma"]
  tab = open_saved(Journal { seed: 10, players: Players { names } })
  chart = tab.bounding_box(css(".trail"))
  expect tab.bounding_boxes(css(".trail .slanted")).count(it => is_inside(it, chart)) == 5
}
