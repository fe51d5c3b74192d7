// The five shopping cards.
import random
import ./seats { Seat, seat_count, seats }
import ./swaps { Partners }

pub table Bag | label: Str    | worth: Int {
  durian      | "durian"      | 15
  mangosteens | "mangosteens" | 5
  buns        | "buns"        | 3
  bananas     | "bananas"     | 2
  leeks       | "leeks"       | 1
}

// The bag in each seat.
pub type Bags = [Bag; seat_count]

pub type Deal { pub readonly bags: Bags }
  claim @bags.count(bag => bag == :durian) == 1

  // Each of the other four bags is there once too.
  claim every kind: Bag { @bags.count(bag => bag == kind) == 1 }

// Returns none unless each bag is there once.
pub fn Deal.of(bags: Bags) -> Deal? {
  claim (result is not none) == every kind: Bag { bags.has(kind) }
  claim if result is some(deal) { deal.bags == bags }

  if Bag.all.all(kind => bags.has(kind)) { Deal { bags } } else { none }
}

pub fn Deal.swapped(self, partners: Partners) -> Deal {
  proved require swaps.is_pairing(partners)
  claim every seat in seats { result.bags[seat] == @bags[partners[seat]] }

  Deal { bags: swaps.swapped(@bags, partners) }
}

pub fn Deal.shuffled(edit rng: random.Rng) -> Deal {
  var bags: Bags = Bag.all
  rng.shuffle(edit bags)
  Deal { bags }
}

pub fn Deal.durian_seat(self) -> Seat {
  claim @bags[result] == :durian
  claim never panics

  seats.first_where(seat => @bags[seat] == :durian) else panic("a deal always has a durian")
}
