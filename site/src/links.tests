// Links that name a day.
import test_tabs { BoundingBox, css, role, wait }
import ./rules/journal { Journal }
import ./testing/in_view { is_inside, out_of_view, phones, small_windows, window_of }
import ./testing/readings { saved_day, smells }
import ./testing/steps { board_next, finish_ride, make_move, open_day, open_saved }

with test_tabs

const notice = "That link's day number couldn't be read, so this isn't the linked day."

test "a link's day can be negative, and the tips stop after two moves" {
  tab = open_day(-5)
  expect not tab.is_visible(notice)
  expect tab.texts(css(".news p")) == [
    "You board with the bananas ($2).",
    "Follow your nose, and swap with someone who smells.",
    "Tunnel ahead: swaps won’t be seen. Bag check in 3 stops.",
  ]

  make_move(tab, "Stay put")
  expect tab.texts(css(".tip")) == ["The smell shows where the durian was before the last swaps."]
  make_move(tab, "Stay put")
  expect tab.count(css(".tip")) == 0
}

test "a link with other parts starts its day, where staying put gets the player caught five times" {
  set_time_limit(120s)
  tab = open_day(10)
  tab.visit("/?from=chat&day=23")
  expect not tab.is_visible(notice) and tab.address() == "/"
  expect tab.texts(css(".news p")).first() == "You board with the durian ($15)."

  finish_ride(tab, "Stay put")
  expect tab.is_visible("That costs $4 of other shopping.") and tab.is_visible("a swap you missed")
  for _ in 0..4 {
    board_next(tab)
    finish_ride(tab, "Stay put")
    expect tab.texts(css("#outcome :is(h2, p)"))
      == ["You were caught with the durian!", "There was no other shopping to lose."]
  }

  expect tab.is_visible("Final results")
}

test "a damaged link says so, asks nothing and leaves the day alone" {
  set_time_limit(120s)
  tab = open_day(10)
  make_move(tab, "Stay put")
  for link in ["/?day=23.", "/?day=", "/?day=ten"] {
    tab.visit(link)
    expect tab.is_visible(notice) and not tab.is_visible(role(:dialog)) and tab.address() == "/"
    expect smells(tab) == ["0", "66", "84", "18", "0"]
    tab.reload()
    expect not tab.is_visible(notice) and smells(tab) == ["0", "66", "84", "18", "0"]
  }

  tab.visit("/?day=23")
  expect tab.is_visible("Start the day in this link?") and not tab.is_visible(notice)
  tab.visit("/")
  expect not tab.is_visible(role(:dialog)) and not tab.is_visible(notice)
}

test "the notice stays through a move, until it's dismissed" {
  tab = open_day(10)
  tab.visit("/?day=23.")
  make_move(tab, "Stay put")
  wait(1m)
  expect tab.is_visible(notice)
  tab.click("Dismiss")
  wait(1s)
  expect not tab.is_visible(notice)
}

// What may be stuck to a number on its way through a message, or may be all that's left of it.
const debris = [
  "", ".", ")", ",0", "e1", "%20", "+", "%", "%FF", "%E2%80%8B", "99999999999999999999",
]

test "a link that has a day either starts just that day, or says that it hasn't" {
  set_time_limit(120s)
  tab = open_day(10)
  around = debris.flat_map(it => ["={it}", "={it}23", "=23{it}"])
  for rest in around + ["", "=&x=23", "=-"] {
    tab.visit("/?day=10")
    tab.visit("/?day{rest}")
    is_read = rest == "=23"
    expect (rest, tab.is_visible(notice), tab.address()) == (rest, not is_read, "/")
    expect saved_day(tab) == Journal { seed: if is_read { 23 } else { 10 } }
  }
}

test "the notice is in view, and covers neither the bus nor a move" {
  set_time_limit(120s)
  tab = open_saved(Journal { seed: 10 }, has_touch: true)
  tab.visit("/?day=23.")
  wait(1s)
  for size in small_windows + phones + [(1280, 800)] {
    tab.resize(size.0, size.1)
    toast = tab.bounding_box(css(".toast"))
    expect is_inside(toast, window_of(size))
    expect not toast.overlaps(tab.bounding_box(css("main"))) and out_of_view(tab, size) == []
  }
}
