import test_tabs { BrowserTab, css, role, wait }
import ../rules/players { party }
import ../testing/days { before_the_last_move, day_of, heist, played }
import ../testing/readings { cover, first_hauls, hauls, saved_day }
import ../testing/steps { finish_day, make_move, open_day, open_saved, take_turn }

with test_tabs

test "being caught costs the player's shopping, and the others keep their bags" {
  tab = open_day(10)
  make_move(tab, "Stay put")
  make_move(tab, "Stay put")
  tab.click("Stay put")
  wait(6s)
  expect tab.is_visible("Bag check!") and hauls(tab) == first_hauls
  wait(1s)
  expect tab.is_visible("You were caught with the durian!")
  expect tab.is_visible("That costs $4 of other shopping.")

  // Mr Tan swapped his leeks for Siti's buns in the tunnel.
  expect hauls(tab) == ["1 Auntie Mei $9", "2 Mr Tan $7", "3 Uncle Raj $6", "4 Siti $5", "5 You $0"]
  expect tab.texts(css(".holding")) == ["leeks", "buns", "caught!", "mangosteens", "bananas"]

  tab.press("1")
  expect tab.is_visible("Next ride") and not tab.is_visible("Skip")
}

test "getting off with the durian wins $15" {
  tab = open_day(23)
  for _ in 0..6 { make_move(tab, "Swap with Auntie Mei") }
  expect tab.is_visible("You got off with the durian!") and tab.is_visible("got away!")
  expect hauls(tab).first() == "1 You $19"
  expect tab.texts(css(".ranking .mine small")) == ["$4 of shopping + 1 durian"]
}

test "the next ride moves everyone back a seat, and a double click makes no move in it" {
  tab = open_day(10)
  for _ in 0..3 { make_move(tab, "Stay put") }
  tab.click("Next ride")
  tab.click("Stay put")
  wait(5s)
  expect tab.is_visible("Ride 2 of 5") and tab.count(css(".deed", text: "Just boarded")) == 5
  expect tab.texts(css(".plate h2")) == ["Uncle Raj", "Siti", "Mr Tan", "You", "Auntie Mei"]
  expect hauls(tab) == ["1 Auntie Mei $9", "2 Mr Tan $7", "3 Uncle Raj $6", "4 Siti $5", "5 You $0"]
}

test "five rides lead to the results, and then to a new day" {
  set_time_limit(120s)
  tab = open_day(10)
  finish_day(tab, "Open window")
  expect tab.is_visible("Ride 5 of 5")

  // A second press of Enter mustn't throw the results away.
  tab.press("enter")
  tab.press("enter")
  expect hauls(tab, within: "dialog") == hauls(tab)
  mine = tab.texts(css("dialog .mine b")).join("")
  expect tab.is_visible("Your best day so far is {mine}.")
  tab.click("Challenge a friend")
  expect tab.is_visible("Link copied. It deals the same bags on the same roads.")
  expect (tab.copied() else "").ends_with("/?day=10")
  tab.click("Play another day")
  expect tab.is_visible("Ride 1 of 5") and not tab.is_visible(role(:dialog))
  expect hauls(tab) == first_hauls
}

test "the results name the winner, and say what each haul is made of" {
  set_time_limit(120s)
  tab = open_day(10)
  finish_day(tab, "Stay put")
  tab.click("Final results")
  expect tab.texts(css("dialog h2")) == ["Uncle Raj wins the day"]
  expect tab.texts(css("dialog li:first-child small")) == ["$14 of shopping + 2 durians"]
  expect hauls(tab, within: "dialog")
    == ["1 Uncle Raj $44", "2 Mr Tan $20", "3 Auntie Mei $19", "4 Siti $10", "5 You $2"]
}

test "two who tie share the day and first place, and the next is third" {
  set_time_limit(120s)
  tab = open_day(12)
  finish_day(tab, "Stay put")
  tab.click("Final results")
  expect tab.texts(css("dialog h2")) == ["Uncle Raj and Siti share the day"]
  expect hauls(tab, within: "dialog")
    == ["1 Uncle Raj $21", "1 Siti $21", "3 Auntie Mei $15", "4 Mr Tan $14", "5 You $2"]
}

test "friends are all shown the ride's true chart, and nothing there says you" {
  tab = open_saved(day_of(5, heist.flat_map(moves => moves)))
  expect tab.is_visible("Di got off with the durian.") and tab.count(css(".won")) == 1
  expect tab.count(css(".trail .unseen")) == 2 and tab.count(css(".trail .durian")) == 7
  expect tab.is_visible("a swap in the dark") and tab.count(css(".mine")) == 0
  expect not tab.texts(css("main, aside")).join(" ").lower_ascii().contains("you")
}

test "a day with friends isn't a best day, and the next one keeps their names" {
  set_time_limit(120s)
  finished = played(21, :finished, move: :window, player_count: 2)
  expect finished.replay().haul_of(:you).total() > 20
  journal = before_the_last_move(finished)
  tab = open_saved(journal)
  tab.store(:unsent, "best-haul", "20")
  take_turn(tab, journal.replay().name_in(journal.replay().turn()), "Open window")
  tab.click("Skip")
  tab.click("Final results")
  expect tab.is_visible("The best day played alone is $20.")
  expect tab.stored(:unsent, "best-haul") == "20"
  expect not tab.texts(css("dialog")).join(" ").lower_ascii().contains("you")

  tab.click("Play another day")
  wait(1300ms)
  expect cover(tab) == ["Pass to Ana"] and saved_day(tab).players == party(2)
  expect saved_day(tab).steps == [] and saved_day(tab).seed != journal.seed
}
