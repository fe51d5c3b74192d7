// Friends who pass one device round.
import test_tabs { BoundingBox, BrowserTab, TestColor, css, open_tab, wait }
import ./art/film
import ./art/music
import ./rules/journal { Journal, Step }
import ./rules/players { party }
import ./rules/seats { seats }
import ./rules/swaps { Move, Moves }
import ./testing/canvas { cards_face_up, click_at }
import ./testing/days { day_of, five, heist }
import ./testing/readings { Look, cover, hauls, hauls_on, look, saved_day, smells, suspicions }
import ./testing/steps { open_saved, store_day, take_turn }
import ./words

with test_tabs

// The bags that the page gives in words, and the cards that it paints face up.
fn bags_shown(tab: BrowserTab) -> (List<Text>, List<Bool>) {
  wait(600ms)
  (tab.texts(css(".plate :is(.holding, .sr-only)")), cards_face_up(tab))
}

const no_bags: (List<Text>, List<Bool>) = ([], [false, false, false, false, false])

test "each player sees only their own bag, and a cover shows none" {
  set_time_limit(120s)
  tab = open_saved(day_of(5, []))
  expect tab.texts(css(".plate h2")) == five and tab.texts(css(".trail .name")) == five
  for seat, bag in ["buns", "leeks", "durian", "mangosteens", "bananas"] {
    expect cover(tab) == ["Pass to {five[seat]}"] and smells(tab) == ["0", "0", "48", "48", "0"]
    expect bags_shown(tab) == no_bags
    tab.click("I'm {five[seat]}")
    expect bags_shown(tab) == ([bag], List.filled_by(5, other => other == seat))
    expect tab.texts(css(".mine :is(h2, .who)")) == [five[seat], five[seat]]
    tab.click("Stay put")
  }

  expect tab.is_visible("On to Temple Street…") and bags_shown(tab) == no_bags
}

test "no key or click makes a move under a cover, and they all do in a turn" {
  tab = open_saved(day_of(5, []))
  for key in ["s", "w", "1", "2", "3", "4", "5", "escape"] { tab.press(key) }
  click_at(tab, 390.0, 340.0)
  expect cover(tab) == ["Pass to Di"] and saved_day(tab) == day_of(5, [])

  tab.click("I'm Di")
  tab.press("1")
  tab.press("3")
  tab.click("I'm Ed")
  click_at(tab, 390.0, 340.0)
  click_at(tab, 550.0, 340.0)
  take_turn(tab, "Ana", "Swap with Cy")
  expect saved_day(tab) == day_of(5, [:swap(2), :swap(2), :swap(4)])
}

test "five who stay put get Ana caught, and the next ride starts with Cy" {
  set_time_limit(120s)
  tab = open_saved(day_of(5, []))
  for _ in 0..3 {
    for name in five { take_turn(tab, name, "Stay put") }
    tab.click("Skip")
  }

  expect suspicions(tab) == ["0", "36", "174", "172", "36"]
  expect hauls(tab) == ["1 Ben $9", "2 Di $7", "3 Cy $6", "4 Ed $5", "5 Ana $0"]
  tab.click("Next ride")
  expect cover(tab) == [] and tab.texts(css(".plate :is(.holding, .sr-only)")) == []
  wait(1300ms)
  expect cover(tab) == ["Pass to Cy"]
}

table key_of(move: Move) -> Text {
  :stay        => "s"
  :window      => "w"
  :swap(other) => "{other + 1}"
}

test "Di is handed the durian in a tunnel, and gets off with it" {
  set_time_limit(120s)
  tab = open_saved(day_of(5, []))
  for stop, moves in heist {
    if stop == 3 {
      expect suspicions(tab) == ["12", "84", "126", "124", "36"]
      expect tab.is_visible("The conductor searched Ana’s bag, and found only buns.")
    }

    // The searched bag keeps its sticker until the second tunnel.
    expect tab.texts(css(".plate .sr-only")) == if stop == 3 { ["Has the buns ($3)"] } else { [] }
    for seat, move in moves {
      tab.click("I'm {five[seat]}")
      if stop == 2 and seat == 0 {
        expect tab.is_visible("Ana took your bag, and left you the durian ($15).")
      }

      tab.press(key_of(move))
    }

    tab.click("Skip")
  }

  expect suspicions(tab) == ["74", "123", "67", "60", "39"]
  expect tab.texts(css(".suspect :is(h2, .holding)")) == ["Ed", "leeks"]
  expect tab.is_visible("Di got off with the durian.")
  expect hauls(tab) == ["1 Di $19", "2 Ben $9", "3 Ana $7", "4 Cy $6", "5 Ed $5"]
}

test "two friends ride with three rivals" {
  tab = open_saved(day_of(2, []))
  expect tab.texts(css(".plate h2")) == ["Siti", "Mr Tan", "Ana", "Ben", "Uncle Raj"]
  take_turn(tab, "Ana", "Stay put")
  take_turn(tab, "Ben", "Swap with Ana")
  tab.click("Skip")
  tab.click("I'm Ana")
  expect tab.is_visible("You held off Mr Tan and Ben, and still have the durian ($15).")
  expect smells(tab) == ["0", "66", "84", "18", "0"]
}

test "a reload comes up on the cover of whoever is due, and keeps the earlier moves" {
  tab = open_saved(day_of(5, []))
  for name in five[..2] { take_turn(tab, name, "Stay put") }
  tab.click("I'm Ana")
  tab.reload()
  expect cover(tab) == ["Pass to Ana"] and bags_shown(tab) == no_bags
  for name in five[2..] { take_turn(tab, name, "Stay put") }
  tab.click("Skip")
  expect smells(tab) == ["0", "66", "84", "18", "0"]
}

test "a turn is uncovered in one tab only, and is played once if both have it open" {
  first = open_saved(day_of(5, []))
  first.click("I'm Di")
  second = open_tab("/")
  wait(100ms)
  expect cover(first) == [] and cover(second) == ["Pass to Di"]

  take_turn(second, "Di", "Open window")
  wait(100ms)
  first.press("s")
  expect cover(first) == ["Pass to Ed"] and saved_day(first) == day_of(5, [:window])
  second.click("I'm Ed")
  wait(100ms)
  expect cover(first) == ["Pass to Ed"]
}

test "a tab that slept through a turn neither plays it again nor uncovers the next" {
  tab = open_saved(day_of(5, []))
  tab.click("I'm Di")
  store_day(tab, day_of(5, [:window]), is_heard: false)
  tab.click("Stay put")
  expect cover(tab) == ["Pass to Ed"] and saved_day(tab) == day_of(5, [:window])

  store_day(tab, day_of(5, [:window, :stay]), is_heard: false)
  tab.click("I'm Ed")
  expect cover(tab) == ["Pass to Ana"]
}

// The drive to stop 2, the five covers after it, and the turns of Ed, Ben and Cy.
fn after_the_tunnel(moves: [Move]) -> List<Look> {
  tab = open_saved(day_of(5, moves[..9]))
  tab.set_reduced_motion(true)
  take_turn(tab, "Cy", "Stay put")
  var looks = List.filled_by(5, _ => look(tab))
  for name in five {
    looks.push(look(tab))
    tab.click("I'm {name}")
    if name is "Ed" | "Ben" | "Cy" { looks.push(look(tab)) }
    tab.click(if name == "Di" { "Open window" } else { "Stay put" })
  }

  tab.close()
  looks
}

test "a swap in a tunnel shows and sounds to nobody but the two who made it" {
  set_time_limit(120s)
  planted = heist[0][..] + heist[1]
  var kept = copy planted
  kept[7] = :stay
  expect after_the_tunnel(planted) == after_the_tunnel(kept)

  (a, b) = (day_of(5, planted).replay(), day_of(5, kept).replay())
  expect a.ride.latest().deal != b.ride.latest().deal
  expect music.tunes(a, a.latest_sighting(none), :driving)
    == music.tunes(b, b.latest_sighting(none), :driving)
  for time in List.filled_by(33, tenths => F64(tenths) / 10.0) {
    expect film.frame(a, a.seen_by(none), :driving, time)
      == film.frame(b, b.seen_by(none), :driving, time)
  }
}

fn bens_turn_after(label: Str) -> List<Look> {
  tab = open_saved(day_of(2, []))
  tab.set_reduced_motion(true)
  take_turn(tab, "Ana", label)
  covered = look(tab)
  tab.click("I'm Ben")
  looks = [covered, look(tab)].list()
  tab.close()
  looks
}

test "choosing last tells Ben nothing of Ana's move" {
  set_time_limit(120s)
  after_staying = bens_turn_after("Stay put")
  expect bens_turn_after("Open window") == after_staying
  expect bens_turn_after("Swap with Ben") == after_staying
}

fn drive_after(label: Str) -> List<Look> {
  tab = open_saved(day_of(5, [Move.stay; 9]))
  tab.set_reduced_motion(true)
  tab.click("I'm Cy")
  tab.press_in(label, "enter")
  driving = look(tab)
  tab.press("tab")
  looks = [driving, look(tab)].list()
  tab.close()
  looks
}

test "the focus doesn't give away the last player's move in a tunnel" {
  set_time_limit(120s)
  expect drive_after("Swap with Di") == drive_after("Stay put")
}

test "the next player doesn't see who the last one was pointing at" {
  tab = open_saved(day_of(2, []))
  tab.click("I'm Ana")
  tab.hover(css("canvas"))
  tab.point_at(css("canvas"), 330.0, 280.0)
  expect tab.count(css(".aiming")) == 1
  tab.press("2")
  tab.press("enter")
  expect tab.is_visible("Stay put") and tab.count(css(".aiming")) == 0
}

test "starting over keeps the players and covers the screen, and a link starts a day alone" {
  tab = open_saved(day_of(5, [:stay]))
  tab.click("I'm Ed")
  tab.click("Start a new day")
  tab.click("New day")
  expect tab.count(css(".holding")) == 0
  wait(1300ms)
  expect bags_shown(tab) == no_bags
  expect cover(tab) == ["Pass to Di"] and saved_day(tab).players == party(5)

  // One player's move is enough to be asked about.
  take_turn(tab, "Di", "Stay put")
  tab.visit("/?day=10")
  tab.click("New day")
  expect saved_day(tab) == Journal { seed: 10 }
  expect tab.is_visible("You board with the durian ($15).")
}

// The page runs as JavaScript and this test as native code, and the two have differed before.
test "the page plays out a saved day with friends just as the rules do here" {
  set_time_limit(120s)
  moves: [Move; 7] = [:window, :swap(1), :stay, :swap(3), :swap(0), :window, :swap(4)]
  tab = open_saved(day_of(2, []))
  for seed in 0..8 {
    var save = Journal { seed, players: party(2 + seed % 4) }
    for step in 0..20 + 7 * seed {
      save.steps.push(if save.replay().is_riding() { :play(moves[step % 7]) } else { :board_next })
    }

    store_day(tab, save)
    wait(100ms)
    day = save.replay()
    expect suspicions(tab) == day.ride.latest().suspicion.map(level => "{level}")
    expect tab.texts(css(".deed")) == seats.map(seat => words.deed(day.latest_sighting(none), seat))
    expect hauls(tab) == hauls_on(day)
    if not day.is_riding() { continue }

    tab.click("I'm {day.name_in(day.turn())}")
    own = day.latest_sighting(day.passenger_in(day.turn()))
    expect tab.texts(css(".recap")) == [words.recap(day, own)]
    expect tab.texts(css(".deed")) == seats.map(seat => words.deed(own, seat))
  }
}

test "the group sees a searched bag only once it's turned over, and no other" {
  set_time_limit(120s)
  tab = open_saved(day_of(5, heist.flat_map(moves => moves)[..14]))
  take_turn(tab, "Cy", "Stay put")
  wait(4s)
  expect tab.texts(css(".news p")) == ["The bus is at Ferry Pier.", "Bag check!"]
  expect tab.texts(css(".plate :is(.holding, .sr-only)")) == []
  wait(3s)
  expect cover(tab) == ["Pass to Di"] and bags_shown(tab) == (["Has the buns ($3)"], no_bags.1)
}

test "nothing that restless friends do breaks the page" {
  set_time_limit(120s)
  open_saved(day_of(3, [])).run_random_steps(60)
}
