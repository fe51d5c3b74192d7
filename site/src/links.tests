// Links whose day can't be read.
import test_tabs { role, wait }
import ./app { make_move, open_day }
import ./game { smells }

with test_tabs

const notice = "That link's day number couldn't be read, so this isn't the linked day."

test "a damaged link says so, asks nothing and leaves the day alone" {
  set_time_limit(120s)
  tab = open_day(10)
  make_move(tab, "Stay put")
  for link in ["/?day=23.", "/?day=", "/?day=ten"] {
    tab.visit(link)
    expect tab.is_visible(notice) and not tab.is_visible(role(:dialog)) and tab.address() == "/"
    expect smells(tab) == ["0", "66", "84", "18", "0"]
    tab.reload()
    expect not tab.is_visible(notice) and smells(tab) == ["0", "66", "84", "18", "0"]
  }

  tab.visit("/?day=23")
  expect tab.is_visible("Start the day in this link?") and not tab.is_visible(notice)
  tab.visit("/")
  expect not tab.is_visible(role(:dialog)) and not tab.is_visible(notice)
}

test "the notice stays through a move, until it's dismissed" {
  tab = open_day(10)
  tab.visit("/?day=23.")
  make_move(tab, "Stay put")
  wait(1m)
  expect tab.is_visible(notice)
  tab.click("Dismiss")
  wait(1s)
  expect not tab.is_visible(notice)
}
