import ../rules/day { staged }
import ../rules/swaps { Moves }

fn tunes_of(day: Day, act: Act) -> List<Tune> { tunes(day, day.latest_sighting(:you), act) }

pub fn title(tune: Tune) -> Text {
  titles: List<Text> = ["shuffle", "bell", "rustle", "whistle", "groan", "relief", "fanfare"]
  titles[[shuffle, bell, rustle, whistle, groan, relief, fanfare].find(tune) else panic("untitled")]
}

const airing: Moves = [:stay, :stay, :window, :stay, :stay]

test "a swap rustles, unless a tunnel hides it" {
  theirs: Moves = [:swap(1), :window, :stay, :stay, :stay]
  mine: Moves = [:stay, :window, :swap(1), :stay, :stay]
  expect tunes_of(staged([], [airing]), :driving) == [bell]
  expect tunes_of(staged([], [theirs]), :driving) == [bell, rustle]
  expect tunes_of(staged([1], [theirs]), :driving) == [bell]
  expect tunes_of(staged([1], [mine]), :driving) == [bell, rustle]

  // An onlooker has no hand in any swap.
  (lit, dark) = (staged([], [mine]), staged([1], [mine]))
  expect tunes(lit, lit.latest_sighting(none), :driving) == [bell, rustle]
  expect tunes(dark, dark.latest_sighting(none), :driving) == [bell]
}

test "a lone player hears their own swap in a tunnel, and friends don't" {
  mine: Moves = [:stay, :window, :swap(1), :stay, :stay]
  expect soundtrack(staged([1], [mine]), :driving) == [bell, rustle]
  expect soundtrack(staged([1], [mine], player_count: 2), :driving) == [bell]
  expect soundtrack(staged([], [mine], player_count: 2), :driving) == [bell, rustle]
}

test "a search ends in a groan only if it finds the durian" {
  caught = staged([], [[:stay, :stay, :stay, :window, :stay]; 3])
  expect tunes_of(caught, :searching) == [whistle, groan]
  expect tunes_of(staged([], [airing; 3]), :searching) == [whistle, relief]
}

test "there's a fanfare only for the player's own getaway" {
  dumping: Moves = [:window, :stay, :swap(0), :window, :stay]
  expect tunes_of(staged([], [airing; 6]), :waiting) == [fanfare]
  expect tunes_of(staged([], [airing; 5]), :waiting) == []
  expect tunes_of(staged([6], [airing, airing, airing, airing, airing, dumping]), :waiting) == []
}

test "a friend's getaway gets the fanfare and the confetti too" {
  dumping: Moves = [:window, :stay, :swap(0), :window, :stay]
  for count in [3, 4] {
    day = staged([6], [airing, airing, airing, airing, airing, dumping], player_count: count)
    expect tunes_of(day, :waiting) == if count == 4 { [fanfare] } else { [] }
    expect film.frame(day, day.seen_by(none), :waiting, 1.0).has_confetti == (count == 4)
  }
}

test "the rustle comes as the bags set off, and the groan or the relief with the verdict" {
  expect [rustle, groan, relief].map(tune => tune.start) == [1.6s, 1.9s, 1.9s]
}
