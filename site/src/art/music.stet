// The tunes that go with each act, as plain values. sound.stet only plays them.
import ../rules/day { Day }
import ../rules/hidden { look_alike_to, watcher_cannot_tell }
import ../rules/passengers { Passenger }
import ../rules/sightings { Sighting }
import ../rules/swaps { no_swaps }
import ./film { Act, bag_turned_over, swap_cue, verdict_cue }

pub type Voice = pure | reedy

// `start` is the time into the act. `pitches` are in hertz, and `gap` is the seconds from one to
// the next.
pub data Tune { start: Duration = 0s, pitches: List<F64>, gap: F64, voice: Voice }

const shuffle = Tune { pitches: [392.0, 440.0, 494.0, 587.0, 659.0], gap: 0.1, voice: :pure }
const bell = Tune { pitches: [1319.0, 1319.0], gap: 0.16, voice: :pure }
const rustle = Tune { start: swap_cue, pitches: [330.0, 440.0, 587.0], gap: 0.06, voice: :reedy }
const whistle = Tune { pitches: [1760.0, 1976.0, 1760.0, 1976.0, 1760.0], gap: 0.05, voice: :pure }

const groan = Tune {
  start: verdict_cue,
  pitches: [311.0, 294.0, 277.0, 208.0],
  gap: 0.2,
  voice: :reedy,
}

const relief = Tune { start: verdict_cue, pitches: [392.0, 523.0], gap: 0.2, voice: :reedy }

const fanfare = Tune {
  pitches: [523.0, 659.0, 784.0, 1047.0, 784.0, 1047.0],
  gap: 0.12,
  voice: :reedy,
}

// What the page plays. The whole room hears it, so among friends it's an onlooker's, even while one
// of them has the screen to themselves.
pub fn soundtrack(day: Day, act: Act) -> List<Tune> {
  listener: Passenger? = if day.players.is_alone() { :you } else { none }
  tunes(day, day.latest_sighting(listener), act)
}

// `seen` is the viewer's latest sighting. The tunes are in the order that they start.
pub fn tunes(day: Day, seen: Sighting, act: Act) -> List<Tune> {
  match act {
    :dealing => [shuffle]
    :driving => if seen.partners == no_swaps { [bell] } else { [bell, rustle] }
    :searching => {
      seat = seen.searched else panic("only a check has a search")
      [whistle, if seen.bag_in(seat) == :durian { groan } else { relief }]
    }
    :waiting => if day.has_player_got_away() { [fanfare] } else { [] }
  }
}

// Until the ride's ending is shown, two days that look alike sound alike.
pub proof fn music_cannot_tell(a: Day, b: Day, watcher: Passenger?, act: Act) {
  require look_alike_to(a, b, watcher) and (act != :waiting or a.is_riding())
  claim if tunes(a, a.latest_sighting(watcher), act) returns in_a {
    if tunes(b, b.latest_sighting(watcher), act) returns in_b { identical(in_a, in_b) }
  }

  watcher_cannot_tell(a, b, watcher)
}

// Until the ride's ending is shown, friends overhear nothing that an onlooker wouldn't know.
pub proof fn nothing_is_overheard(a: Day, b: Day, act: Act) {
  require not a.players.is_alone() and not b.players.is_alone()
  require look_alike_to(a, b, none) and (act != :waiting or a.is_riding())
  claim if soundtrack(a, act) returns in_a {
    if soundtrack(b, act) returns in_b { identical(in_a, in_b) }
  }

  music_cannot_tell(a, b, none, act)
}

// Nothing that starts before a searched bag is turned over depends on what's in it.
pub proof fn music_cannot_foretell(
  a: Day,
  b: Day,
  seen_in_a: Sighting,
  seen_in_b: Sighting,
  act: Act,
) {
  require seen_in_a.before_search() == seen_in_b.before_search() and act is :driving | :searching
  claim if tunes(a, seen_in_a, act) returns in_a {
    if tunes(b, seen_in_b, act) returns in_b {
      identical(before_the_reveal(in_a, act), before_the_reveal(in_b, act))
    }
  }

  prove identical(
    before_the_reveal([whistle, groan], :searching),
    before_the_reveal([whistle, relief], :searching),
  )
}

spec fn before_the_reveal(all: [Tune], act: Act) -> [Tune] {
  all.filter(tune => act == :driving or tune.start.float_seconds() < bag_turned_over)
}
