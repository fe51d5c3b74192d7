// How the page tests open the page, and play on it.
import json
import test_tabs { BrowserTab, css, open_blank_tab, wait }
import ../rules/journal { Journal }

// A tab with no page yet. It draws few frames, which makes waiting quick.
pub fn new_tab() -> BrowserTab {
  tab = open_blank_tab()
  tab.set_frame_rate(2)
  tab
}

// Follows a link to this day, with nothing saved.
pub fn open_day(seed: Int) -> BrowserTab {
  tab = new_tab()
  tab.visit("/")
  tab.store(:unsent, "journal", none)
  tab.visit("/?day={seed}")
  tab
}

// A touch screen has larger buttons, which leave less room.
pub fn open_saved(journal: Journal, has_touch: Bool = false) -> BrowserTab {
  tab = new_tab()
  if has_touch { tab.add_touch_screen() }
  tab.visit("/")
  store_day(tab, journal)
  tab.reload()
  tab
}

// Saves a day as another tab would, which takes an open page. A tab that's asleep doesn't hear it.
pub fn store_day(tab: BrowserTab, journal: Journal, is_heard: Bool = true) {
  tab.store(:unsent, "journal", json.encode(journal), is_heard: is_heard)
}

pub fn make_move(tab: BrowserTab, label: Str) {
  tab.click(label)
  tab.click("Skip")
}

pub fn take_turn(tab: BrowserTab, name: Str, label: Str) {
  tab.click("I'm {name}")
  tab.click(label)
}

// This waits for the deal too.
pub fn board_next(tab: BrowserTab) {
  tab.click("Next ride")
  wait(1300ms)
}

// Makes the same move at every stop.
pub fn finish_ride(tab: BrowserTab, label: Str) {
  while not tab.is_visible(css(".outcome")) { make_move(tab, label) }
}

pub fn finish_day(tab: BrowserTab, label: Str) {
  finish_ride(tab, label)
  while not tab.is_visible("Final results") {
    board_next(tab)
    finish_ride(tab, label)
  }
}
