import ../rules/day { staged }
import ../rules/swaps { Moves }

fn frame_of(day: Day, act: Act, time: F64) -> Scene { frame(day, day.seen_by(:you), act, time) }

const airing: Moves = [:stay, :stay, :window, :stay, :stay]

test "two cards cross, and the player's new one is turned up only once it has arrived" {
  day = staged([], [[:stay, :stay, :swap(4), :stay, :window]])
  halfway = frame_of(day, :driving, 2.0).cards
  expect halfway[2].x.is_near(710.0, 0.01) and halfway[4].x.is_near(710.0, 0.01)
  expect halfway[2].bag is none and halfway[4].bag == some(Bag.durian)
  expect frame_of(day, :driving, 3.2).cards == frame_of(day, :waiting, 0.0).cards
  expect frame_of(day, :waiting, 0.0).cards[2] == Card { x: 550.0, bag: :mangosteens, face_up: 1.0 }
}

test "a swap in a tunnel looks just like two passengers staying put" (tenths: u8) {
  time = F64(tenths % 33) / 10.0
  swapping = staged([1], [[:swap(1), :swap(0), :stay, :stay, :stay]])
  expect frame_of(swapping, :driving, time) == frame_of(staged([1], [[:stay; 5]]), :driving, time)
}

test "only an opened window opens, and only a tunnel is dark" {
  lit = frame_of(staged([], [airing]), :driving, 1.5)
  expect lit.figures.map(figure => figure.window) == [0.0, 0.0, 1.0, 0.0, 0.0]
  expect lit.darkness == 0.0 and frame_of(staged([1], [airing]), :driving, 1.5).darkness == 1.0
}

test "a searched bag is a secret until the conductor turns it over" {
  day = staged([], [airing, airing, airing])
  expect frame_of(day, :driving, 3.1).cards[3].bag is none
  expect frame_of(day, :searching, 1.5).cards[3].bag is none
  expect frame_of(day, :searching, 2.2).cards[3].face_up == 1.0
  expect frame_of(day, :searching, 2.2).conductor.says == "Hmph. Only buns."
}

test "every card is shown at the end, and there's confetti only for the player's own getaway" {
  won = frame_of(staged([], [airing; 6]), :waiting, 1.0)
  expect won.cards.filter_map(card => card.bag) == [:leeks, :bananas, :durian, :buns, :mangosteens]
  expect won.cards.all(card => card.face_up == 1.0) and won.has_confetti
  caught = frame_of(staged([], [[:stay, :stay, :stay, :window, :stay]; 3]), :waiting, 1.0)
  expect caught.cards[2].x == caught.conductor.x and not caught.has_confetti
}

// The proof about frames leaves out any that panic, and counts a searched bag as seen all along.
test "no frame of any leg gives a bag away early" (seed: Int, moves: [Move; 6]) {
  var day = Day(seed)
  for move in moves {
    if not day.is_riding() { break }
    day.play(move)
    seen = day.latest_sighting(:you)
    known = day.seen_by(:you)[seen.number - 1].known[..] + seen.known_before_search
    for tenths in 0..=32 {
      time = F64(tenths) / 10.0
      expect frame_of(day, :driving, time).cards
        .all(card => card.bag is none or known.has(card.bag))
      if seen.searched is none { continue }
      expect frame_of(day, :searching, time).cards.map(card => card.bag)
        == if time < 1.75 { seen.known_before_search } else { seen.known }
    }
  }
}

test "a search looks the same whatever is in the bag, until it's turned over" {
  day = staged([], [airing, airing, airing])
  innocent = day.latest_sighting(:you)
  var guilty = copy innocent
  guilty.known[3] = :durian
  for tenths in 0..=17 {
    expect searching(day, guilty, F64(tenths) / 10.0)
      == searching(day, innocent, F64(tenths) / 10.0)
  }

  expect searching(day, guilty, 1.8) != searching(day, innocent, 1.8)
}

test "an onlooker sees no card's face, and nothing of a struggle in a tunnel" (tenths: u8) {
  time = F64(tenths % 33) / 10.0
  struggle = staged([1], [[:swap(1), :stay, :swap(4), :swap(2), :window]])
  quiet = staged([1], [[:stay, :stay, :stay, :stay, :window]])
  for act in [Act.dealing, :driving, :waiting] {
    shown = frame(struggle, struggle.seen_by(none), act, time)
    expect shown == frame(quiet, quiet.seen_by(none), act, time)
    expect shown.cards.all(card => card.bag is none and card.face_up == 0.0)
  }
}
