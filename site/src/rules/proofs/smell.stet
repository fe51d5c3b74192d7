// These carry what's known of each whiff over to the sum of them all.
part of smell

proof fn readings_follow(
  air: [Whiff],
  older: [Whiff],
  fresh: Whiff,
  next: [Whiff],
  leak: Seat,
  gust: Gust,
  windows: Windows,
) {
  require older.size == air.size
  require every n in 0..air.size { has_drifted(air[n], older[n], gust, windows) }
  require has_drifted(Whiff(leak), fresh, gust, windows)
  require every seat in 0..seat_count {
    smell_at(next, seat) == smell_at(older, seat) + fresh.levels[seat]
  }

  claim follows(readings(air), leak, gust, windows, readings(next), air.size)

  rounding_adds_up(air, older, gust, windows, 0)
  rounding_adds_up(air, older, gust, windows, 1)
  rounding_adds_up(air, older, gust, windows, 2)
  rounding_adds_up(air, older, gust, windows, 3)
  rounding_adds_up(air, older, gust, windows, 4)
}

proof fn rounding_adds_up(air: [Whiff], next: [Whiff], gust: Gust, windows: Windows, seat: Seat) {
  require next.size == air.size
  require every n in 0..air.size { has_drifted(air[n], next[n], gust, windows) }

  spec total = reaching(readings(air), seat, gust)
  claim if windows[seat] {
    0 <= 3 * total - 32 * smell_at(next, seat) <= 31 * air.size
  } else {
    0 <= 3 * total - 8 * smell_at(next, seat) <= 7 * air.size
  }

  if air.size > 0 {
    rounding_adds_up(air[..air.size - 1], next[..air.size - 1], gust, windows, seat)
  }
}

spec fn has_drifted(before: Whiff, after: Whiff, gust: Gust, windows: Windows) -> Bool {
  every seat in 0..seat_count {
    after.levels[seat]
      == 3 * reaching(before.levels, seat, gust) / if windows[seat] { 32 } else { 8 }
  }
}

proof fn airing_adds_up(aired: [Whiff], shut: [Whiff], is_open: Bool, seat: Seat) {
  require aired.size == shut.size
  require every n in 0..shut.size {
    aired[n].levels[seat] == if is_open { shut[n].levels[seat] / 4 } else { shut[n].levels[seat] }
  }

  claim if is_open {
    4 * smell_at(aired, seat) <= smell_at(shut, seat)
  } else {
    smell_at(aired, seat) == smell_at(shut, seat)
  }

  if shut.size > 0 {
    airing_adds_up(aired[..shut.size - 1], shut[..shut.size - 1], is_open, seat)
  }
}
