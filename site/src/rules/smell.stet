// How the smell leaks, drifts and fades. The air is kept as one whiff for each leak, so every bit
// of smell can be traced to the seat that it came from.
import ./seats { Seat, by_seat, distance, seat_count, seats }

pub const leak_strength = 128

// An amount for each seat.
pub type Levels = [Int; seat_count]

pub type Gust = forward | backward

// Which windows are open.
pub type Windows = [Bool; seat_count]

pub type Whiff { pub readonly source: Seat, pub readonly age: Int, levels: Levels }
  // A whiff never holds more smell than leaked.
  claim every seat in 0..seat_count { @levels[seat] >= 0 }
  claim @levels.sum() <= leak_strength

  // It spreads by at most one seat for each stop since it leaked.
  claim @age >= 0
  claim every seat in seats {
    if @levels[seat] > 0 { distance(seat, @source) <= @age }
  }

pub fn Whiff.new(source: Seat) -> Whiff {
  claim result.source == source and result.age == 0

  levels = by_seat(seat => if seat == source { leak_strength } else { 0 })
  Whiff { source, age: 0, levels }
}

// The whiff one stop later. Of the smell at each seat, three eighths linger, three eighths move a
// seat downwind and the rest fades. An open window then lets out three quarters of what's there.
pub fn Whiff.drifted(self, gust: Gust, windows: Windows) -> Whiff {
  claim result.source == @source and result.age == @age + 1

  levels = by_seat(seat => {
    level = (@levels[seat] + @upwind_of(seat, gust)) * 3 / 8
    if windows[seat] { level / 4 } else { level }
  })

  Whiff { source: @source, age: @age + 1, levels }
}

// Only fresh air comes in at the ends of the bus.
fn Whiff.upwind_of(self, seat: Seat, gust: Gust) -> Int {
  match gust {
    :forward => if seat + 1 < seat_count { @levels[seat + 1] } else { 0 }
    :backward => if seat > 0 { @levels[seat - 1] } else { 0 }
  }
}

// What a nose finds at each seat, which doesn't tell one whiff from another.
pub fn sniff(air: [Whiff]) -> Levels { by_seat(seat => air.sum(whiff => whiff.levels[seat])) }

// There's no smell but what's in the whiffs, and each of those is still within reach of its source.
pub proof fn smell_has_a_source(air: [Whiff], seat: Seat) {
  claim if sniff(air)[seat] > 0 {
    any whiff in air { distance(seat, whiff.source) <= whiff.age }
  }
}
