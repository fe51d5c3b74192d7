// Watching the latest drive again.
import json
import test_tabs { BoundingBox, BrowserTab, TestColor, css, open_tab, role, wait }
import ./art/film
import ./rules/journal { Journal, Step }
import ./rules/swaps { Move }
import ./testing/canvas { cards_face_up, click_at }
import ./testing/days { before_the_last_move, day_of, di_swaps, five, heist, one_move, played }
import ./testing/readings {
  Appearance, Look, appearance, cover, first_hauls, hauls, look, saved_day, smells,
}
import ./testing/steps { make_move, open_day, open_saved, store_day, take_turn }

with test_tabs

const held_off = "You held off Mr Tan and Auntie Mei, and still have the durian ($15)."

test "there's nothing to watch at boarding, and then the first drive plays again" {
  tab = open_day(10)
  tab.press("r")
  expect tab.is_visible("You board with the durian ($15).")
  expect not tab.is_visible("Watch again") and not tab.is_visible("Skip")

  make_move(tab, "Stay put")
  tab.click("Watch again")
  tab.press("s")
  wait(3s)
  expect tab.is_visible("On to Temple Street…") and smells(tab) == ["0", "0", "48", "48", "0"]
  wait(300ms)
  expect tab.is_visible(held_off) and smells(tab) == ["0", "66", "84", "18", "0"]
  expect saved_day(tab) == one_move
}

test "Escape, Skip and a reload each come straight back to the stop" {
  tab = open_day(10)
  make_move(tab, "Stay put")
  for way_out in ["escape", "reload", "skip"] {
    tab.press("r")
    expect tab.is_visible("On to Temple Street…") and saved_day(tab) == one_move
    match way_out {
      "reload" => tab.reload()
      "skip" => tab.click("Skip")
      else => tab.press(way_out)
    }

    expect tab.is_visible(held_off) and smells(tab) == ["0", "66", "84", "18", "0"]
    expect saved_day(tab) == one_move
  }
}

test "an ending is watched again with its search, and the hauls go back meanwhile" {
  tab = open_day(10)
  for _ in 0..3 { make_move(tab, "Stay put") }
  tab.click("Watch again")
  for news in ["On to Ferry Pier…", "Bag check!"] {
    wait(3s)
    expect tab.is_visible(news) and hauls(tab) == first_hauls
  }

  wait(1s)
  expect tab.is_visible("You were caught with the durian!")
  expect hauls(tab) == ["1 Auntie Mei $9", "2 Mr Tan $7", "3 Uncle Raj $6", "4 Siti $5", "5 You $0"]

  // It's gone during the deal, and at boarding.
  tab.click("Next ride")
  for _ in 0..2 {
    tab.press("r")
    expect not tab.is_visible("Watch again") and not tab.is_visible("Skip")
    wait(1300ms)
  }
}

test "during a drive or a search there's no button, and R doesn't start it over" {
  tab = open_day(10)
  for _ in 0..2 { make_move(tab, "Stay put") }
  for key in ["s", "r"] {
    tab.press(key)
    for _ in 0..3 {
      wait(2s)
      expect not tab.is_visible("Watch again")
      tab.press("r")
    }

    wait(500ms)
    expect tab.is_visible("You were caught with the durian!") and tab.is_visible("Watch again")
  }
}

test "a ride whose every drive is watched twice more ends just as it would have" {
  set_time_limit(120s)
  tab = open_day(23)
  for _ in 0..6 {
    make_move(tab, "Swap with Auntie Mei")
    for _ in 0..2 {
      tab.click("Watch again")
      wait(6500ms)
    }
  }

  expect tab.is_visible("You got off with the durian!")
  expect hauls(tab)
    == ["1 You $19", "2 Siti $9", "3 Mr Tan $7", "4 Uncle Raj $6", "5 Auntie Mei $5"]
  expect saved_day(tab) == Journal { seed: 23, steps: List.filled(6, Step.play(:swap(3))) }
}

test "a day stays finished while its last drive is watched again, and the best day stays too" {
  set_time_limit(120s)
  tab = open_saved(before_the_last_move(played(1, :finished)))
  make_move(tab, "Stay put")
  finished = saved_day(tab)

  // Counting the day again would replace this.
  expect finished.replay().haul_of(:you).total() > 1
  tab.store(:unsent, "best-haul", "1")
  tab.click("Watch again")
  wait(7s)
  expect tab.is_visible("Final results") and saved_day(tab) == finished
  expect tab.stored(:unsent, "best-haul") == "1"

  tab.click("Watch again")
  tab.click("Start a new day")
  expect tab.is_visible("Ride 1 of 5") and not tab.is_visible(role(:dialog))
}

test "watching one drive again doesn't let the next give away that the day is over" {
  set_time_limit(120s)
  tab = open_saved(before_the_last_move(played(1, :finished)))
  tab.click("Watch again")
  tab.click("Start a new day")
  tab.click("Keep riding")
  tab.click("Skip")
  tab.click("Stay put")
  tab.click("Start a new day")
  expect tab.is_visible("Keep riding")
}

test "a cover comes back after the drive, and a move that was made before it is kept" {
  set_time_limit(120s)
  tab = open_saved(day_of(5, [Move.stay; 5]))
  take_turn(tab, "Di", "Open window")
  expect cover(tab) == ["Pass to Ed"]
  tab.click("Watch again")
  expect tab.is_visible("On to Temple Street…") and cover(tab) == []
  wait(3300ms)
  expect cover(tab) == ["Pass to Ed"] and tab.is_focused("I'm Ed")

  for name in five[1..] { take_turn(tab, name, "Stay put") }
  tab.click("Skip")
  expect smells(tab) == ["0", "24", "104", "86", "6"]
  expect tab.texts(css(".plate:first-child :is(h2, .deed)")) == ["Di", "Opened window"]
}

test "in her turn, Di watches her buns go and the leeks turn up, and then moves" {
  set_time_limit(120s)
  tab = open_saved(day_of(5, di_swaps))
  tab.set_frame_rate(10)
  tab.click("I'm Di")
  tab.press("r")
  hers = [true, false, false, false, false]
  wait(500ms)
  expect cards_face_up(tab) == hers and tab.texts(css(".holding")) == ["buns"]
  wait(1900ms)
  expect cards_face_up(tab) == [false; 5]
  wait(700ms)
  expect cards_face_up(tab) == hers and tab.is_visible("On to Temple Street…")
  wait(200ms)
  expect tab.is_visible("You swapped with Ed, and got the leeks ($1).")
  tab.press("s")
  expect cover(tab) == ["Pass to Ed"]

  // These are the cards that end up with Di and with Ed.
  day = day_of(5, di_swaps).replay()
  cards = [0.5, 2.0, 3.0].map(time => {
    film.frame(day, day.seen_by(day.passenger_in(0)), :driving, time).cards[..2]
      .map(card => (card.bag, card.x.round(), card.face_up))
  })

  expect cards[0] == [(none, 390.0, 0.0), (:buns, 230.0, 1.0)]
  expect cards[1] == [(none, 310.0, 0.0), (:buns, 310.0, 0.0)]
  expect cards[2] == [(:leeks, 230.0, 1.0), (:buns, 390.0, 0.0)]
}

test "no key, button or click makes a move while a drive is watched again" {
  set_time_limit(120s)
  journal = each(one_move, day_of(5, di_swaps))
  tab = open_saved(journal)
  if cover(tab) != [] { tab.click("I'm Di") }
  tab.double_click("Watch again")
  for key in ["s", "w", "1", "2", "3", "4", "5"] { tab.press(key) }
  for button in ["Stay put", "Open window", css(".plate:last-child button")] { tab.click(button) }
  click_at(tab, 390.0, 340.0)
  expect tab.is_visible("On to Temple Street…")
  wait(4s)
  expect saved_day(tab) == journal and tab.is_enabled("Stay put")
}

// The drive, the search if there is one, and what comes after them.
fn showing(tab: BrowserTab) -> List<Appearance> {
  List.filled_by(4, _ => {
    wait(2s)
    appearance(tab)
  })
}

// Each is one move short of a search that finds the durian, or of one that doesn't.
fn before_a_search() -> List<Journal> {
  [
    Journal { seed: 10, steps: [:play(:stay), :play(:stay)] },
    day_of(5, [Move.stay; 14]),
    day_of(5, heist.flat_map(moves => moves)[..14]),
  ]
}

test "alone, under a cover and at an ending, it all looks as it did the first time" {
  set_time_limit(120s)
  tab = open_saved(before_a_search()[each(0..3)])
  tab.set_reduced_motion(true)
  if cover(tab) != [] { tab.click("I'm Cy") }
  tab.press("s")
  first_time = showing(tab)
  tab.press("r")
  expect showing(tab) == first_time
}

// The drive through the first tunnel, as it's watched again on Di's cover and in Ed's turn.
fn tunnel_again(moves: [Move]) -> List<Look> {
  tab = open_saved(day_of(5, moves))
  tab.set_reduced_motion(true)
  tab.press("r")
  covered = List.filled_by(5, _ => look(tab))
  wait(1s)
  take_turn(tab, "Di", "Stay put")
  tab.click("I'm Ed")
  tab.press("r")
  looks = covered + List.filled_by(5, _ => look(tab))
  tab.close()
  looks
}

test "watching a tunnel again doesn't show the group, or Ed, that Ana swapped with Di" {
  set_time_limit(120s)
  planted = heist[0][..] + heist[1]
  var kept = copy planted
  kept[7] = :stay
  expect tunnel_again(planted) == tunnel_again(kept)
}

test "it plays in one tab only, and a move in another ends it and covers the turn" {
  first = open_saved(day_of(5, di_swaps))
  first.click("I'm Di")
  first.click("Watch again")
  second = open_tab("/")
  wait(100ms)
  expect first.is_visible("On to Temple Street…") and cover(second) == ["Pass to Di"]

  take_turn(second, "Di", "Open window")
  wait(100ms)
  expect cover(first) == ["Pass to Ed"] and first.count(css(".holding")) == 0
  second.click("Watch again")
  wait(100ms)
  expect cover(first) == ["Pass to Ed"] and second.is_visible("On to Temple Street…")
}

test "a reload ends it on the cover, even if the turn was uncovered" {
  tab = open_saved(day_of(5, di_swaps))
  tab.click("I'm Di")
  tab.press("r")
  tab.reload()
  expect cover(tab) == ["Pass to Di"] and saved_day(tab) == day_of(5, di_swaps)
}

test "a tab that slept through a move catches up, in place of playing an old drive" {
  tab = open_saved(one_move)
  elsewhere = Journal { seed: 10, steps: [:play(:stay), :play(:stay)] }
  store_day(tab, elsewhere, is_heard: false)
  tab.click("Watch again")
  expect smells(tab) == ["0", "24", "104", "86", "1"] and not tab.is_visible("Skip")
  expect saved_day(tab) == elsewhere
}

test "moves that couldn't be saved aren't lost by watching again" {
  tab = open_saved(one_move)
  tab.set_storage_full(true)
  make_move(tab, "Stay put")
  tab.click("Watch again")
  expect tab.is_visible("Into the tunnel…")
  wait(4s)
  expect smells(tab) == ["0", "24", "104", "86", "1"]
}

test "R does nothing behind a dialog, or when it's part of the browser's Ctrl+R" {
  tab = open_saved(one_move)
  tab.press("ctrl+r")
  expect tab.is_visible(held_off)
  tab.visit("/?day=23")
  tab.click(css("dialog h2"))
  tab.press("r")
  expect tab.count(css(".news button")) == 0
  tab.click("New day")
  expect tab.count(css(".deed", text: "Just boarded")) == 5
}
