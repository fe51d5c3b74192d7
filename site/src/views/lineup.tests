import test_tabs { BrowserTab, css, role, wait }
import ../rules/journal { Journal }
import ../testing/days { before_the_last_move, day_of, five, played }
import ../testing/readings { cover, saved_day, smells }
import ../testing/steps { make_move, open_day, open_saved, store_day }

with test_tabs

fn fill_in(tab: BrowserTab, names: List<Text>, day_number: Str) {
  tab.type("How many players", "{max(names.size, 1)}")
  for player, name in names { tab.type("Player {player + 1}", name) }
  tab.type("Day number", day_number)
}

fn start(tab: BrowserTab, names: List<Text>, day_number: Str) {
  tab.click("Players")
  fill_in(tab, names, day_number)
  tab.click("Start")
}

test "five friends start day 10" {
  tab = open_day(23)
  start(tab, [" Ana ", "Ben", "Cy", "Di", "Ed"], "10")
  wait(1300ms)
  expect not tab.is_visible(role(:dialog)) and saved_day(tab) == day_of(5, [])
  expect tab.texts(css(".plate h2")) == five and cover(tab) == ["Pass to Di"]
  expect tab.is_focused("I'm Di")
}

test "a bad name or number is refused with its reason, and nothing changes" {
  set_time_limit(120s)
  tab = open_day(10)
  make_move(tab, "Stay put")
  before = saved_day(tab)
  tab.click("Players")
  for (name, day_number, reason) in [
    (" ana ", "", "Another player has that name."),
    (" ", "", "A name can’t be blank."),
    ("Bartholomew", "", "A name can have at most 10 characters."),
    ("you", "", "“You” can’t be a name, since it means whoever’s turn it is."),
    ("Siti", "", "That name is taken, since Siti is still aboard."),
    ("raj", "", "That name is taken, since Uncle Raj is still aboard."),
    ("Mr  Tan", "", "That name is taken, since Mr Tan is still aboard."),
    ("Mr\u{a0}Tan", "", "That name is taken, since Mr Tan is still aboard."),
    ("A\u{200b}na", "", "Another player has that name."),
    ("\u{200b}", "", "A name can’t be blank."),
    ("\u{3164}", "", "A name can’t be blank."),
    ("Ben", "ten", "A day number has to be a whole number, such as 10."),
  ] {
    fill_in(tab, ["Ana", name], day_number)
    tab.click("Start")
    expect tab.texts(css("dialog [role=alert]")) == [reason] and saved_day(tab) == before
    expect tab.is_focused(if day_number == "" { "Player 2" } else { "Day number" })
  }

  fill_in(tab, ["Ana", "Mei"], "")
  tab.click("Start")
  tab.click("New day")
  expect tab.texts(css(".plate h2")) == ["Siti", "Mr Tan", "Ana", "Mei", "Uncle Raj"]
  expect saved_day(tab).seed != 10 and saved_day(tab).steps == []
}

test "starting asks before giving up a day, even one that has only one friend's move" {
  tab = open_saved(day_of(5, [:window]))
  start(tab, [], "23")
  tab.click("Keep riding")
  expect saved_day(tab) == day_of(5, [:window]) and not tab.is_visible(role(:dialog))

  start(tab, [], "10")
  tab.click("New day")
  expect saved_day(tab) == Journal { seed: 10 }
  expect tab.is_visible("You board with the durian ($15).")
}

test "starting asks until the day's ending has been shown" {
  tab = open_saved(before_the_last_move(played(1, :finished)))
  tab.click("Stay put")
  start(tab, [], "10")
  tab.click("Keep riding")
  tab.click("Skip")
  start(tab, [], "10")
  expect saved_day(tab) == Journal { seed: 10 }
}

test "the form has the present names but not the day's number, and ignores names that it hides" {
  tab = open_saved(day_of(3, []))
  tab.click("Players")
  expect ["How many players", "Player 1", "Player 3", "Day number"].map(it => tab.value(it))
    == ["3", "Ana", "Cy", ""]
  tab.type("Player 3", "you")
  tab.type("How many players", "2")
  tab.type("Day number", "10")
  tab.press("enter")
  expect saved_day(tab) == day_of(2, [])
}

test "a tab that has fallen behind catches up, keeps what was typed, and then asks" {
  tab = open_day(10)
  store_day(tab, day_of(5, [:stay]), is_heard: false)
  start(tab, ["Ana", "Ben"], "10")
  expect saved_day(tab) == day_of(5, [:stay])
  tab.click("Start")
  tab.click("New day")
  expect saved_day(tab) == day_of(2, [])
}

test "before any move, starting over asks first, but starting from the form doesn't" {
  tab = open_day(10)
  tab.click("Start a new day")
  expect tab.is_visible("Start a new day?")
  tab.click("Keep riding")
  expect smells(tab) == ["0", "0", "48", "48", "0"]

  start(tab, [], "23")
  expect not tab.is_visible(role(:dialog))
  expect smells(tab) == ["0", "48", "48", "0", "0"]
}

test "Cancel asks nothing, leaves the day alone and forgets what was typed" {
  tab = open_day(10)
  make_move(tab, "Stay put")
  tab.click("Players")
  fill_in(tab, ["Ana", "Ben"], "")
  tab.click("Cancel")
  expect not tab.is_visible(role(:dialog)) and smells(tab) == ["0", "66", "84", "18", "0"]
  tab.click("Players")
  expect tab.value("How many players") == "1"
}
