import test_tabs { BrowserTab, TestColor, css, wait }
import ../testing/canvas { cards_face_up, click_at, color_at, scale, seat_xs }
import ../testing/steps { make_move, open_day }

with test_tabs

test "a click on a rival swaps with them, and a click elsewhere does nothing" {
  tab = open_day(10)
  click_at(tab, 550.0, 340.0)
  click_at(tab, 390.0, 40.0)
  click_at(tab, 90.0, 340.0)
  expect tab.is_visible("You board with the durian ($15).")
  click_at(tab, 390.0, 340.0)
  tab.click("Skip")
  expect tab.is_visible("You swapped with Mr Tan, and got the leeks ($1).")
}

test "only the player's card is painted face up, until the ride is over" {
  set_time_limit(120s)
  tab = open_day(23)
  wait(1s)
  expect cards_face_up(tab) == [false, false, true, false, false]
  for _ in 0..6 { make_move(tab, "Swap with Auntie Mei") }
  wait(2s)

  // The player is holding theirs overhead.
  face_up = cards_face_up(tab)
  expect [0, 1, 3, 4].all(seat => face_up[seat])
}

test "fumes are painted at the seats that smell, and at no others" {
  tab = open_day(10)
  wait(1s)

  // The seats are red, and the fumes turn their edges green.
  is_green = seat_xs.map(x => {
    [-56.0, 56.0].any(
      side => [368.0, 376.0, 384.0].any(y => color_at(tab, x + side * 0.9, y).g > 110)
    )
  })

  expect is_green == [false, false, true, true, false]
}

test "the page fits a phone, and each plate is under its passenger" {
  tab = open_day(10)
  for width in [360, 390, 720, 1024, 1280] {
    tab.resize(width, 800)
    expect not tab.overflows_horizontally(css("html"))
    canvas = tab.bounding_box(css("canvas"))
    for seat, plate in tab.bounding_boxes(css(".plate")) {
      middle = (plate.x + plate.width / 2.0 - canvas.x) / scale(tab)
      expect middle.is_near(seat_xs[seat], 2.0)
    }
  }
}

test "the bus goes dark in a tunnel, and only there" {
  tab = open_day(10)
  tab.click("Stay put")
  wait(1500ms)
  expect color_at(tab, 250.0, 88.0).r > 240
  tab.click("Skip")
  tab.click("Stay put")
  wait(1500ms)
  expect color_at(tab, 250.0, 88.0).r < 40
}
