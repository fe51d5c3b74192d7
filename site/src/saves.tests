import test_tabs { css }
import ./testing/readings { cover, saved_day, smells }
import ./testing/steps { finish_day, make_move, new_tab, open_day }

with test_tabs

test "a first visit's day is kept through a reload, even with no move made" {
  tab = new_tab()
  tab.visit("/")
  before = (saved_day(tab), tab.screen())
  tab.reload()
  expect (saved_day(tab), tab.screen()) == before
}

test "the game goes on when nothing can be saved" {
  tab = open_day(10)
  tab.set_storage_full(true)
  make_move(tab, "Stay put")
  make_move(tab, "Stay put")
  expect smells(tab) == ["0", "24", "104", "86", "1"]
}

test "a poorer day doesn't replace the best one" {
  set_time_limit(120s)
  tab = open_day(10)
  tab.store(:unsent, "best-haul", "70")
  finish_day(tab, "Open window")
  tab.click("Final results")
  expect tab.is_visible("Your best day so far is $70.")
}

// A killed browser can undo a minute of writes to this area. test/crash.py kills a real one.
test "whatever is played, nothing but the mute button is saved where a crash can lose it" {
  set_time_limit(120s)
  tab = open_day(10)
  finish_day(tab, "Open window")
  tab.click("Mute")
  tab.run_random_steps(30)
  expect tab.stored_keys(:local) == ["muted"]
}

test "a day and a best day from before saves outlasted a crash still open, whatever the names" {
  set_time_limit(120s)
  tab = new_tab()
  old_save = `{"seed":10,"steps":[{"play":"window"}],"players":{"names":["Ana","Mr  Tan"]}}`
  tab.store(:local, "journal", old_save)
  tab.store(:local, "best-haul", "31")
  tab.visit("/")
  expect cover(tab) == ["Pass to Mr Tan"]
  tab.click(css(".uncover"))
  tab.click("Stay put")
  tab.reload()
  expect smells(tab) == ["0", "66", "21", "18", "0"]

  // This day alone is a poorer one.
  tab.visit("/?day=10")
  tab.click("New day")
  finish_day(tab, "Open window")
  tab.reload()
  tab.click("Final results")
  expect tab.texts(css("dialog .mine b")) != ["$31"]
  expect tab.is_visible("Your best day so far is $31.")
}

test "a day from before saves outlasted a crash is taken over just once" {
  tab = new_tab()
  tab.store(:local, "journal", `{"seed":10,"steps":[{"play":"stay"}]}`)
  tab.visit("/")
  expect smells(tab) == ["0", "66", "84", "18", "0"]
  tab.store(:local, "journal", `{"seed":23,"steps":[]}`)
  tab.reload()
  expect smells(tab) == ["0", "66", "84", "18", "0"]
}
