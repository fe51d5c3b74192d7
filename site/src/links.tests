// Links whose day can't be read.
import test_tabs { role, wait }
import ./app { make_move, open_day }
import ./game { saved_day, smells }
import ./rules/journal { Journal }

with test_tabs

const notice = "That link's day number couldn't be read, so this isn't the linked day."

test "a damaged link says so, asks nothing and leaves the day alone" {
  set_time_limit(120s)
  tab = open_day(10)
  make_move(tab, "Stay put")
  for link in ["/?day=23.", "/?day=", "/?day=ten"] {
    tab.visit(link)
    expect tab.is_visible(notice) and not tab.is_visible(role(:dialog)) and tab.address() == "/"
    expect smells(tab) == ["0", "66", "84", "18", "0"]
    tab.reload()
    expect not tab.is_visible(notice) and smells(tab) == ["0", "66", "84", "18", "0"]
  }

  tab.visit("/?day=23")
  expect tab.is_visible("Start the day in this link?") and not tab.is_visible(notice)
  tab.visit("/")
  expect not tab.is_visible(role(:dialog)) and not tab.is_visible(notice)
}

test "the notice stays through a move, until it's dismissed" {
  tab = open_day(10)
  tab.visit("/?day=23.")
  make_move(tab, "Stay put")
  wait(1m)
  expect tab.is_visible(notice)
  tab.click("Dismiss")
  wait(1s)
  expect not tab.is_visible(notice)
}

// What may be stuck to a number on its way through a message, or may be all that's left of it.
const debris = [
  "", ".", ")", ",0", "e1", "%20", "+", "%", "%FF", "%E2%80%8B", "99999999999999999999",
]

test "a link that has a day either starts just that day, or says that it hasn't" {
  set_time_limit(120s)
  tab = open_day(10)
  around = debris.flat_map(it => ["={it}", "={it}23", "=23{it}"])
  for rest in around + ["", "=&x=23", "=-"] {
    tab.visit("/?day=10")
    tab.visit("/?day{rest}")
    is_read = rest == "=23"
    expect (rest, tab.is_visible(notice), tab.address()) == (rest, not is_read, "/")
    expect saved_day(tab) == Journal { seed: if is_read { 23 } else { 10 } }
  }
}
