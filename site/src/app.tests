import test_tabs { BrowserTab, css, open_blank_tab, wait }

with test_tabs

// On day 10, the player boards with the durian in the middle seat, and its first whiff blows toward
// the back. The second and fourth legs are in tunnels.
pub fn open_day(seed: Int) -> BrowserTab {
  tab = open_blank_tab()
  tab.set_frame_rate(2)
  tab.visit("/?day={seed}")
  tab
}

pub fn make_move(tab: BrowserTab, label: Str) {
  tab.click(label)
  tab.click("Skip")
}

test "the first screen shows the player's bag, the first whiff and what's ahead" {
  tab = open_day(10)
  expect tab.texts(css(".plate h2")) == ["Siti", "Mr Tan", "You", "Auntie Mei", "Uncle Raj"]
  expect tab.texts(css(".smell b")) == ["0", "0", "48", "48", "0"]
  expect tab.texts(css(".suspect h2")) == ["Auntie Mei"]
  expect tab.texts(css(".news p")) == [
    "You board with the durian ($15).",
    "Staying put stops thieves, but only a window hides the smell.",
    "Bag check in 3 stops.",
  ]
}

test "staying put keeps the durian, and the smell and suspicion build up" {
  tab = open_day(10)
  make_move(tab, "Stay put")
  expect tab.is_visible("You held off Mr Tan and Auntie Mei, and still have the durian ($15).")
  expect tab.texts(css(".deed"))
    == ["Stayed put", "Tried to swap", "Stayed put", "Tried to swap", "Stayed put"]

  // The wind blew forward. The first whiff is now 18, 36 and 18, and the second is 48 and 48.
  expect tab.texts(css(".smell b")) == ["0", "66", "84", "18", "0"]
  expect tab.texts(css(".suspicion b")) == ["0", "66", "108", "42", "0"]
  expect tab.texts(css(".suspect h2")) == ["You"]

  // A full bar is 120 of smell, or 200 of suspicion.
  expect tab.count(css(".mine .smell [style*='width: 70%']")) == 1
  expect tab.count(css(".mine .suspicion [style*='width: 54%']")) == 1
}

test "a window airs the seat and loses the bag, and the conductor's eye follows the bag" {
  tab = open_day(10)
  make_move(tab, "Open window")
  expect tab.is_visible("Mr Tan took your bag, and left you the leeks ($1).")
  expect tab.texts(css(".smell b")) == ["0", "66", "21", "18", "0"]
  expect tab.texts(css(".suspicion b")) == ["0", "45", "66", "42", "0"]
}

test "a swap button swaps with the passenger above it" {
  tab = open_day(10)
  make_move(tab, "Swap with Mr Tan")
  expect tab.is_visible("You swapped with Mr Tan, and got the leeks ($1).")
  expect tab.texts(css(".holding")) == ["leeks"]
  expect tab.texts(css(".plate:nth-child(2) .sr-only")) == ["Has the durian ($15)"]
}

test "a leg's outcome is held back until the bus has pulled in" {
  tab = open_day(10)
  tab.click("Open window")
  wait(3s)
  expect tab.texts(css(".news p")) == ["On to Temple Street…"]
  expect tab.texts(css(".holding")) == ["durian"]
  wait(300ms)
  expect tab.texts(css(".holding")) == ["leeks"]
  expect not tab.is_visible("Skip")
}

test "a double click makes one move, and a skipped leg doesn't cut the next one short" {
  tab = open_day(10)
  tab.double_click("Stay put")
  wait(2s)
  tab.click("Skip")
  expect tab.is_visible("Tunnel ahead: swaps won’t be seen. Bag check in 2 stops.")
  tab.click("Stay put")
  wait(2s)
  expect tab.is_visible("Into the tunnel…")
}

test "nothing that a restless player does breaks the page" {
  set_time_limit(120s)
  open_day(10).run_random_steps(60)
}
