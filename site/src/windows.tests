// What's in view, in windows of every size.
import random
import test_tabs { BoundingBox, BrowserTab, becomes_true, css, open_blank_tab, wait }
import ./rules/journal { Journal }
import ./rules/players { Players }
import ./rules/swaps { Move }
import ./testing/canvas { in_window }
import ./testing/days { day_of, di_swaps, five, heist, one_move, wide_names }
import ./testing/in_view { WindowSize, is_at_least, is_inside, out_of_view, phones, small_windows }
import ./testing/steps { open_day, open_saved }

with test_tabs

test "in each small window and phone, a lone player has everything in view until they're caught" {
  set_time_limit(120s)
  sizes = small_windows + phones
  size = sizes[each(0..sizes.size)]
  tab = open_day(10)
  tab.resize(size.0, size.1)
  for _ in 0..3 {
    expect out_of_view(tab, size) == []
    tab.click("Stay put")
    expect out_of_view(tab, size) == [] and tab.is_visible("Skip")
    wait(4s)
  }

  expect out_of_view(tab, size) == [] and tab.is_visible("Bag check!")
  wait(3s)
  expect out_of_view(tab, size) == [] and tab.is_visible("You were caught with the durian!")
  expect tab.is_visible("Next ride") and tab.is_visible("Watch again")
}

// Everyone stays put, and the drive is still under way afterward.
fn play_a_stop(tab: BrowserTab, size: WindowSize, names: [Text]) {
  for name in names {
    expect out_of_view(tab, size) == []
    tab.click("I'm {name}")
    expect out_of_view(tab, size) == []
    tab.press("s")
  }

  expect out_of_view(tab, size) == [] and tab.is_visible("Skip")
}

test "in each small window, five friends have everything in view until Ana is caught" {
  set_time_limit(120s)
  size = small_windows[each(0..small_windows.size)]
  tab = open_saved(day_of(5, []))
  tab.resize(size.0, size.1)
  for _ in 0..3 {
    play_a_stop(tab, size, five)
    wait(4s)
  }

  expect out_of_view(tab, size) == [] and tab.is_visible("Bag check!")
  wait(3s)
  expect out_of_view(tab, size) == [] and tab.is_visible("Ana was caught with the durian.")
}

test "in each small window, two friends have everything in view at the first stop" {
  set_time_limit(120s)
  size = small_windows[each(0..small_windows.size)]
  tab = open_saved(day_of(2, []))
  tab.resize(size.0, size.1)
  play_a_stop(tab, size, ["Ana", "Ben"])
  wait(4s)
  expect out_of_view(tab, size) == [] and tab.is_visible("Pass to Ana")
}

test "on a phone, friends with wide names have everything in view when there's most to say" {
  set_time_limit(120s)
  size = phones[each(0..phones.size)]

  // There has just been a search, and a tunnel is ahead.
  searched = day_of(5, heist[..3].flat_map(moves => moves))
  tab = open_saved(Journal { ..searched, players: wide_names })
  tab.resize(size.0, size.1)
  play_a_stop(tab, size, [3, 4, 0, 1, 2].map(player => wide_names.names[player]))
}

test "on a phone, Watch again is in view on the bus's roof" {
  set_time_limit(120s)
  size = phones[each(0..phones.size)]
  eds_cover = day_of(5, [Move.stay; 5][..] + [:window])
  ending = day_of(5, heist.flat_map(moves => moves))
  for journal in [one_move, eds_cover, day_of(5, di_swaps), ending] {
    tab = open_saved(journal)
    tab.resize(size.0, size.1)
    if tab.is_visible("I'm Di") { tab.click("I'm Di") }
    button = tab.bounding_box("Watch again")
    expect is_inside(button, tab.bounding_box(css(".stage"))) and out_of_view(tab, size) == []

    // It's clear of the sign, which ends at 716, and of the passengers, who begin at 188.
    corner = in_window(tab, BoundingBox { x: 716.0, y: 0.0, width: 384.0, height: 188.0 })
    expect button.x > corner.x and button.y + button.height < corner.y + corner.height
    tab.close()
  }
}

// The smallest windows that are promised anything, and then one drawn from every third cell of a
// grid, which is finest where there's least room. The next `round` takes the cells beside those.
fn windows(round: Int) -> List<WindowSize> {
  widths = [320, 350, 400, 480, 568, 620, 700, 770, 844, 920, 1000, 1150, 1400, 2600]
  heights = [270, 300, 340, 390, 470, 550, 600, 650, 700, 760, 844, 950, 1500]
  var dice = random.new(round)
  var sizes = small_windows + phones + [(567, 550), (2600, 270), (320, 1500)]
  for across in 1..widths.size {
    for down in 1..heights.size {
      if (across + down + round) % 3 != 0 { continue }
      (width, height) = (widths[across - 1], heights[down - 1])
      sizes.push(
        (width + dice.below(widths[across] - width), height + dice.below(heights[down] - height))
      )
    }
  }

  sizes.filter(size => is_at_least(size, 320, 550) or is_at_least(size, 568, 270))
}

// Each screen at its fullest, as a saved day and the keys that lead on from it.
fn screens() -> List<(Journal, List<Text>)> {
  // Everyone has reached for the fourth seat's bag, there's been a search, and a tunnel is ahead.
  mobbed = heist[0][..] + heist[1] + [:swap(3), :swap(3), :swap(3), :stay, :swap(3)]
  fourth_is_due = Journal { ..day_of(5, mobbed + [:stay, :stay, :stay]), players: wide_names }
  getaway = Journal { ..day_of(5, heist.flat_map(moves => moves)), players: wide_names }
  caught = Journal { ..day_of(5, [Move.stay; 15]), players: wide_names }
  [
    (one_move, []),
    (one_move, ["s"]),
    (fourth_is_due, []),
    (fourth_is_due, ["enter"]),
    (fourth_is_due, ["enter", "r"]),
    (fourth_is_due, ["r"]),
    (getaway, []),
    (caught, []),
  ]
}

test "every screen is in view in any window of at least 320 by 550, or 568 by 270" {
  set_time_limit(300s)
  screen = each(0..8)
  (journal, keys) = screens()[screen]
  tab = open_saved(journal, has_touch: true)
  for key in keys { tab.press(key) }
  expect tab.is_visible("Skip") == keys.any(key => key != "enter")
  faults = windows(screen).flat_map(size => {
    tab.resize(size.0, size.1)
    out_of_view(tab, size)
  })

  expect faults == []
}

test "news that was scrolled in one turn is back at its top on the next cover" {
  tab = open_saved(screens()[2].0)
  tab.resize(568, 270)
  tab.press("enter")
  top = tab.bounding_box(css(".recap")).y
  tab.scroll_by(css("#news"), 0.0, 30.0)
  expect becomes_true(1s, () => tab.bounding_box(css(".recap")).y < top)
  tab.press("s")
  expect tab.bounding_box(css(".cover h2")).y == tab.bounding_box(css("#news")).y
}

test "a cover or an ending that pulls the page up from the chart brings the bus back too" {
  set_time_limit(120s)
  tab = open_saved(day_of(5, List.filled(each(5, 15), Move.stay)))
  for size in small_windows[..4] {
    tab.resize(size.0, size.1)
    tab.press("r")
    tab.scroll_by(css(".stage"), 0.0, 600.0)
    expect becomes_true(1s, () => tab.bounding_box(css(".stage")).y < -300.0)
    tab.press("escape")
    expect out_of_view(tab, size) == []
  }
}
