// How the smell leaks, drifts and fades. The air is kept as one whiff for each leak, so every bit
// of smell can be traced to the seat that it came from.
import ./seats { Seat, by_seat, distance, seat_count, seats }

part proofs/smell

pub const leak_strength = 128

// An amount for each seat.
pub type Levels = [Int; seat_count]

pub type Gust = forward | backward

// Which windows are open.
pub type Windows = [Bool; seat_count]

pub type Whiff { pub readonly source: Seat, pub readonly age: Int, levels: Levels }
  // A whiff never holds more smell than leaked.
  claim every seat in 0..seat_count { @levels[seat] >= 0 }
  claim @levels.sum() <= leak_strength

  // It spreads by at most one seat for each stop since it leaked.
  claim @age >= 0
  claim every seat in seats {
    if @levels[seat] > 0 { distance(seat, @source) <= @age }
  }

pub fn Whiff.new(source: Seat) -> Whiff {
  claim result.source == source and result.age == 0
  claim every seat in seats {
    result.levels[seat] == if seat == source { 128 } else { 0 }
  }

  levels = by_seat(seat => if seat == source { leak_strength } else { 0 })
  Whiff { source, age: 0, levels }
}

// The whiff one stop later. Of the smell at each seat, three eighths linger, three eighths move a
// seat downwind and the rest fades. An open window then lets out three quarters of what's there.
pub fn Whiff.drifted(self, gust: Gust, windows: Windows) -> Whiff {
  claim result.source == @source and result.age == @age + 1
  claim every seat in seats {
    result.levels[seat] == 3 * reaching(@levels, seat, gust) / if windows[seat] { 32 } else { 8 }
  }

  levels = by_seat(seat => {
    level = (@levels[seat] + @upwind_of(seat, gust)) * 3 / 8
    if windows[seat] { level / 4 } else { level }
  })

  Whiff { source: @source, age: @age + 1, levels }
}

// The smell that has a share in a seat's next reading: its own, and its neighbor's upwind.
pub spec fn reaching(levels: [Int], seat: Seat, gust: Gust) -> Int {
  require levels.size == seat_count

  upwind = if gust == :forward { seat + 1 } else { seat - 1 }
  levels[seat] + if 0 <= upwind < seat_count { levels[upwind] } else { 0 }
}

// Only fresh air comes in at the ends of the bus.
fn Whiff.upwind_of(self, seat: Seat, gust: Gust) -> Int {
  match gust {
    :forward => if seat + 1 < seat_count { @levels[seat + 1] } else { 0 }
    :backward => if seat > 0 { @levels[seat - 1] } else { 0 }
  }
}

// The air one stop later, when the durian has leaked again at `leak`.
pub fn after_leak(air: [Whiff], leak: Seat, gust: Gust, windows: Windows) -> List<Whiff> {
  claim result.size == air.size + 1
  claim every n in 0..air.size { result[n] == air[n].drifted(gust, windows) }
  claim result[air.size] == Whiff(leak).drifted(gust, windows)

  // The durian always gives itself away, even by an open window.
  claim smell_at(result, leak) >= if windows[leak] { 12 } else { 48 }

  // Nothing is lost but what fades, blows away or is rounded off.
  claim follows(readings(air), leak, gust, windows, readings(result), air.size)

  var next = air.map(whiff => whiff.drifted(gust, windows))
  spec older = next
  fresh = Whiff(leak).drifted(gust, windows)
  next.push(fresh)
  prove every seat in 0..seat_count {
    smell_at(next, seat) == smell_at(older, seat) + fresh.levels[seat]
  }

  proof readings_follow(air, older, fresh, next, leak, gust, windows)
  next
}

// Whether `after` is the next reading after `before`. A seat gets 3/8 of what reaches it, or 3/32
// by an open window. Each of the older whiffs is rounded down, and so loses less than 1 more.
pub spec fn follows(
  before: [Int],
  leak: Seat,
  gust: Gust,
  windows: Windows,
  after: [Int],
  older_whiffs: Int,
) -> Bool {
  require before.size == seat_count and after.size == seat_count

  downwind = if gust == :forward { leak - 1 } else { leak + 1 }
  every seat in seats {
    total = reaching(before, seat, gust) + if seat == leak or seat == downwind { 128 } else { 0 }
    if windows[seat] {
      0 <= 3 * total - 32 * after[seat] <= 31 * older_whiffs
    } else {
      0 <= 3 * total - 8 * after[seat] <= 7 * older_whiffs
    }
  }
}

// What a nose finds at each seat, which doesn't tell one whiff from another.
pub fn sniff(air: [Whiff]) -> Levels {
  claim every seat in seats { result[seat] == smell_at(air, seat) }

  by_seat(seat => air.sum(whiff => whiff.levels[seat]))
}

pub spec fn readings(air: [Whiff]) -> [Int] {
  [smell_at(air, 0), smell_at(air, 1), smell_at(air, 2), smell_at(air, 3), smell_at(air, 4)]
}

pub spec fn smell_at(air: [Whiff], seat: Int) -> Int {
  require 0 <= seat < seat_count
  claim 0 <= result <= leak_strength * air.size

  air.sum(whiff => whiff.levels[seat])
}

// There's no smell but what's in the whiffs, and each of those is still within reach of its source.
pub proof fn smell_has_a_source(air: [Whiff], seat: Seat) {
  claim if smell_at(air, seat) > 0 {
    any whiff in air { distance(seat, whiff.source) <= whiff.age }
  }
}

// Opening a window takes away at least three quarters of the smell at that seat, and no other
// window makes any difference there.
pub proof fn a_window_airs_its_own_seat(
  air: [Whiff],
  leak: Seat,
  gust: Gust,
  windows: Windows,
  seat: Seat,
) {
  spec smell = smell_at(after_leak(air, leak, gust, windows), seat)
  spec all_shut = smell_at(after_leak(air, leak, gust, [false; seat_count]), seat)
  claim if windows[seat] { 4 * smell <= all_shut } else { smell == all_shut }

  aired = after_leak(air, leak, gust, windows)
  shut = after_leak(air, leak, gust, [false; seat_count])
  airing_adds_up(aired, shut, windows[seat], seat)
}
