// One ride, from boarding until the durian is confiscated or carried off.
import ./bags { Bag, Deal }
import ./conductor
import ./route { Route, ends_in_check, leg_count }
import ./seats { Seat, by_seat, distance, seat_count, seats }
import ./smell { Gust, Levels, Whiff }
import ./swaps { Moves, Partners, no_swaps }

pub type Fate = aboard | confiscated(Seat) | carried_off(Seat)

// What happened on one leg, and how things stood at the end of it.
pub data Leg {
  moves: Moves,
  partners: Partners,
  deal: Deal,
  smell: Levels,
  suspicion: Levels,
  searched: Seat?,
}

pub type Ride { pub readonly route: Route, pub readonly legs: List<Leg>, air: List<Whiff> }
  claim 1 <= @legs.size <= leg_count + 1

  // Bags only move by swaps.
  claim every n in 1..@legs.size {
    leg = @legs[n]
    swaps.is_pairing(leg.partners) and every seat in seats {
      leg.deal.bags[seat] == @legs[n - 1].deal.bags[leg.partners[seat]]
    }
  }

  // Nobody swaps while boarding, and each later swap comes from that leg's moves.
  claim @legs[0].partners == no_swaps
  claim every n in 1..@legs.size { @legs[n].partners == swaps.pair_up(@legs[n].moves) }

  // Each whiff in the air came from a seat that held the durian at the time. The durian leaks
  // before the bags change hands, which is why the smell is always a swap behind.
  claim @air.size == @legs.size
  claim every n in 0..@air.size { @legs[max(n - 1, 0)].deal.bags[@air[n].source] == :durian }
  claim every n in 0..@air.size { @air[n].age == @air.size - n }
  claim every seat in seats {
    @legs[@legs.size - 1].smell[seat] == smell.smell_at(@air, seat)
  }

  // At every stop, the durian can be smelled where it sat, and an open window only weakens that.
  claim every n in 0..@legs.size {
    leak = @legs[max(n - 1, 0)].deal.durian_seat()
    @legs[n].smell[leak] >= if @legs[n].moves[leak] == :window { 12 } else { 48 }
  }

  // The conductor goes by the smell and by the swaps that were made in the light, and nothing else.
  claim @legs[0].suspicion == @legs[0].smell and @legs[0].searched is none
  claim every n in 1..@legs.size {
    leg = @legs[n]
    seen = if @route.is_dark(n) { no_swaps } else { leg.partners }
    every seat in seats {
      leg.suspicion[seat] == @legs[n - 1].suspicion[seen[seat]] / 2 + leg.smell[seen[seat]]
    }
  }
  claim every n in 1..@legs.size {
    leg = @legs[n]
    leg.searched == if ends_in_check(n) { some(conductor.likeliest(leg.suspicion)) } else { none }
  }

// The durian gives off its first whiff while everyone finds their seats.
pub fn Ride.new(route: Route, deal: Deal, gust: Gust) -> Ride {
  claim result.fate() == :aboard
  claim result.route == route and result.legs.size == 1 and result.latest().deal == deal
  claim smell.follows(
    [0; seat_count],
    deal.durian_seat(),
    gust,
    [false; seat_count],
    result.latest().smell,
    0,
  )

  air = smell.after_leak([], deal.durian_seat(), gust, [false; seat_count])
  first_smell = smell.sniff(air)
  boarding = Leg {
    moves: [:stay; seat_count],
    partners: no_swaps,
    deal,
    smell: first_smell,
    suspicion: first_smell,
    searched: none,
  }

  Ride { route, legs: [boarding], air }
}

pub fn Ride.latest(self) -> read Leg { @legs[@legs.size - 1] }

pub fn Ride.fate(self) -> Fate {
  spec now = @latest()

  // Nobody is caught unless the conductor searched their bag and it was the durian.
  claim every seat in seats {
    (result == :confiscated(seat))
      == (now.searched == some(seat) and now.deal.bags[seat] == :durian)
  }

  // Nobody carries it off unless they have it at the end of the line, and weren't searched there.
  claim every seat in seats {
    (result == :carried_off(seat))
      == (@legs.size > leg_count and now.searched != some(seat) and now.deal.bags[seat] == :durian)
  }

  holder = @latest().deal.durian_seat()
  if @latest().searched == some(holder) { return :confiscated(holder) }
  if @legs.size > leg_count { :carried_off(holder) } else { :aboard }
}

// The bag that's still in a seat. The durian's seat is empty once it has left the bus.
pub fn Ride.bag_at(self, seat: Seat) -> Bag? {
  claim (result is none) == (@fate() == :confiscated(seat) or @fate() == :carried_off(seat))
  claim if result is some(held) { held == @legs[@legs.size - 1].deal.bags[seat] }

  bag = @latest().deal.bags[seat]
  if bag == :durian and @fate() != :aboard { none } else { bag }
}

pub proof fn one_durian_until_it_leaves(ride: Ride) {
  claim seats.count(seat => ride.bag_at(seat) == some(Bag.durian))
    == if ride.fate() == :aboard { 1 } else { 0 }
}

// Drives on to the next stop. Once the durian has gone, the ride is over and this does nothing.
pub fn Ride.advance(edit self, moves: Moves, gust: Gust) {
  claim @route == old @route
  claim if old @fate() != :aboard { identical(self, old self) }
  claim if old @fate() == :aboard {
    @legs == old @legs + [@latest()]
      and @latest().moves == moves
      and @latest().partners == swaps.pair_up(moves)
      and every seat in seats {
        @latest().deal.bags[seat] == (old @latest()).deal.bags[@latest().partners[seat]]
      }
  }

  // The smell drifts with this gust, and goes out of the windows that these moves open.
  spec last = old @latest()
  spec opened = open_windows(moves)
  claim if old @fate() == :aboard {
    @air == smell.after_leak(old @air, last.deal.durian_seat(), gust, opened)
      and smell.follows(
        last.smell,
        last.deal.durian_seat(),
        gust,
        opened,
        @latest().smell,
        old @legs.size,
      )
  }

  if @fate() != :aboard { return }
  number = @legs.size
  before = @latest()

  air = smell.after_leak(@air, before.deal.durian_seat(), gust, open_windows(moves))
  smell_now = smell.sniff(air)

  partners = swaps.pair_up(moves)
  seen = if @route.is_dark(number) { no_swaps } else { partners }
  suspicion = conductor.reconsider(before.suspicion, smell_now, seen)
  searched = if ends_in_check(number) { some(conductor.likeliest(suspicion)) } else { none }

  deal = before.deal.swapped(partners)
  @legs.push(Leg { moves, partners, deal, smell: smell_now, suspicion, searched })
  @air = air
}

fn open_windows(moves: Moves) -> smell.Windows {
  claim every seat in seats { result[seat] == (moves[seat] == :window) }

  by_seat(seat => moves[seat] == :window)
}

// A seat smells only if the durian has sat near enough, long enough ago, for it to drift there.
pub proof fn smell_is_from_the_durian(ride: Ride, seat: Seat) {
  claim if ride.latest().smell[seat] > 0 {
    any n in 0..ride.legs.size {
      distance(seat, ride.legs[max(n - 1, 0)].deal.durian_seat()) <= ride.legs.size - n
    }
  }

  smell.smell_has_a_source(ride.air, seat)
  prove every n in 0..ride.air.size {
    ride.air[n].source == ride.legs[max(n - 1, 0)].deal.durian_seat()
  }
}
