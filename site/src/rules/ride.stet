// One ride, from boarding until the durian is confiscated or carried off.
import ./bags { Bag, Deal }
import ./conductor
import ./route { Route, ends_in_check, leg_count }
import ./seats { Seat, by_seat, seat_count, seats }
import ./smell { Gust, Levels, Whiff }
import ./swaps { Moves, Partners, no_swaps }

pub type Fate = aboard | confiscated(Seat) | carried_off(Seat)

// What happened on one leg, and how things stood at the end of it.
pub data Leg {
  moves: Moves,
  partners: Partners,
  deal: Deal,
  smell: Levels,
  suspicion: Levels,
  searched: Seat?,
}

pub type Ride { pub readonly route: Route, pub readonly legs: List<Leg>, air: List<Whiff> }
  claim 1 <= @legs.size <= leg_count + 1

  // Bags only move by swaps.
  claim every n in 1..@legs.size {
    leg = @legs[n]
    swaps.is_pairing(leg.partners) and every seat in seats {
      leg.deal.bags[seat] == @legs[n - 1].deal.bags[leg.partners[seat]]
    }
  }

  // Each whiff in the air came from a seat that held the durian at the time. The durian leaks
  // before the bags change hands, which is why the smell is always a swap behind.
  claim @air.size == @legs.size
  claim every n in 0..@air.size { @legs[max(n - 1, 0)].deal.bags[@air[n].source] == :durian }
  claim every n in 0..@air.size { @air[n].age == @air.size - n }
  claim @legs[@legs.size - 1].smell == smell.sniff(@air)

  // The conductor goes by the smell and by the swaps that were made in the light, and nothing else.
  claim @legs[0].suspicion == @legs[0].smell and @legs[0].searched is none
  claim every n in 1..@legs.size {
    leg = @legs[n]
    seen = if @route.is_dark(n) { no_swaps } else { leg.partners }
    leg.suspicion == conductor.reconsider(@legs[n - 1].suspicion, leg.smell, seen)
      and leg.searched
        == if ends_in_check(n) { some(conductor.likeliest(leg.suspicion)) } else { none }
  }

// The durian gives off its first whiff while everyone finds their seats.
pub fn Ride.new(route: Route, deal: Deal, gust: Gust) -> Ride {
  claim result.fate() == :aboard
  claim result.route == route and result.legs.size == 1 and result.latest().deal == deal

  air: List<Whiff> = [Whiff(deal.durian_seat()).drifted(gust, [false; seat_count])]
  first_smell = smell.sniff(air)
  boarding = Leg {
    moves: [:stay; seat_count],
    partners: no_swaps,
    deal,
    smell: first_smell,
    suspicion: first_smell,
    searched: none,
  }

  Ride { route, legs: [boarding], air }
}

pub fn Ride.latest(self) -> read Leg { @legs[@legs.size - 1] }

pub fn Ride.fate(self) -> Fate {
  spec now = @latest()

  // Nobody is caught unless the conductor searched their bag and it was the durian.
  claim every seat in seats {
    (result == :confiscated(seat))
      == (now.searched == some(seat) and now.deal.bags[seat] == :durian)
  }

  // Nobody carries it off unless they have it at the end of the line, and weren't searched there.
  claim every seat in seats {
    (result == :carried_off(seat))
      == (@legs.size > leg_count and now.searched != some(seat) and now.deal.bags[seat] == :durian)
  }

  holder = @latest().deal.durian_seat()
  if @latest().searched == some(holder) { return :confiscated(holder) }
  if @legs.size > leg_count { :carried_off(holder) } else { :aboard }
}

// The bag that's still in a seat. The durian's seat is empty once it has left the bus.
pub fn Ride.bag_at(self, seat: Seat) -> Bag? {
  bag = @latest().deal.bags[seat]
  if bag == :durian and @fate() != :aboard { none } else { bag }
}

pub proof fn one_durian_until_it_leaves(ride: Ride) {
  claim seats.count(seat => ride.bag_at(seat) == some(Bag.durian))
    == if ride.fate() == :aboard { 1 } else { 0 }
}

// Drives on to the next stop. Once the durian has gone, the ride is over and this does nothing.
pub fn Ride.advance(edit self, moves: Moves, gust: Gust) {
  claim @route == old @route
  claim if old @fate() != :aboard { identical(self, old self) }
  claim if old @fate() == :aboard {
    @legs == old @legs + [@latest()]
      and @latest().moves == moves
      and @latest().partners == swaps.pair_up(moves)
      and every seat in seats {
        @latest().deal.bags[seat] == (old @latest()).deal.bags[@latest().partners[seat]]
      }
  }

  if @fate() != :aboard { return }
  number = @legs.size
  before = @latest()

  windows = by_seat(seat => moves[seat] == :window)
  air = (@air + [Whiff(before.deal.durian_seat())]).map(whiff => whiff.drifted(gust, windows))
  smell_now = smell.sniff(air)

  partners = swaps.pair_up(moves)
  seen = if @route.is_dark(number) { no_swaps } else { partners }
  suspicion = conductor.reconsider(before.suspicion, smell_now, seen)
  searched = if ends_in_check(number) { some(conductor.likeliest(suspicion)) } else { none }

  deal = before.deal.swapped(partners)
  @legs.push(Leg { moves, partners, deal, smell: smell_now, suspicion, searched })
  @air = air
}
