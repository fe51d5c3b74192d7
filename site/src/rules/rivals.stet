// How the other passengers choose their moves. They're given their own sightings and never the
// ride, so they have just what a person in their seat would have.
import random
import ./bags { Bag }
import ./conductor
import ./passengers { Passenger }
import ./route { Route, ends_in_check, leg_count }
import ./seats { Seat, by_seat, seat_count, seats }
import ./sightings { Sighting }
import ./swaps { Move }

// For each seat, the chance that it has the durian.
type Hunch = [F64; seat_count]

// What a rival weighs up before a leg.
data Outlook {
  seat: Seat,
  now: Sighting,
  hunch: Hunch,
  is_dark: Bool,
  is_check: Bool,
  is_last: Bool,
}

pub fn choose(
  rival: Passenger,
  seat: Seat,
  sightings: [Sighting],
  route: Route,
  edit rng: random.Rng,
) -> Move {
  leg = sightings.size
  outlook = Outlook {
    seat,
    now: sightings.last() else panic("boarding is always seen"),
    hunch: hunch_from(sightings),
    is_dark: route.is_dark(leg),
    is_check: ends_in_check(leg),
    is_last: leg == leg_count,
  }

  var options: List<Move> = [:stay, :window]
  options.extend(seats.filter(other => other != seat).map(other => Move.swap(other)))
  urges = options.map(move => outlook.urge(move) * taste(rival, move, outlook.is_dark))
  options[rng.weighted(urges) else panic("staying put always has some appeal")]
}

fn taste(rival: Passenger, move: Move, is_dark: Bool) -> F64 {
  match move {
    :stay => rival.clings
    :window => rival.airs
    :swap(_) => if rival == :siti and is_dark { rival.grabs * 4.0 } else { rival.grabs }
  }
}

fn Outlook.urge(self, move: Move) -> F64 {
  bag = @now.bag_in(@seat)
  if bag == :durian { @urge_with_durian(move) } else { @urge_without_durian(move, bag) }
}

// The holder wants to cling on, unless the conductor is closing in.
fn Outlook.urge_with_durian(self, move: Move) -> F64 {
  suspicion = @now.suspicion
  is_hot = suspicion[@seat] * 2 >= suspicion[conductor.likeliest(suspicion)]
  is_in_danger = @is_check and suspicion[@seat] * 4 >= suspicion[conductor.likeliest(suspicion)]
  match move {
    :stay => if is_in_danger { 0.4 } else if is_hot { 1.5 } else { 7.0 }
    :window => if is_hot or is_in_danger { 4.0 } else { 1.0 }
    :swap(_) => if is_in_danger and not @is_dark { 0.3 } else { 0.05 }
  }
}

// The others want the durian, more so near the end or in the dark, but not under the conductor's
// nose. Failing that, they want better shopping.
fn Outlook.urge_without_durian(self, move: Move, bag: Bag) -> F64 {
  is_exposed = @is_check and not @is_dark
  match move {
    :stay => 0.3 * F64(bag.worth) * if is_exposed { 2.0 } else { 1.0 }
    :window => 0.3 + F64(@now.smell[@seat]) / 100.0
    :swap(other) => {
      greed = (if is_exposed { 0.3 } else { 2.0 }) * if @is_last { 2.0 } else { 1.0 }
      worth = if @now.known[other] is some(known) { min(known.worth, 5) } else { 3 }
      greed * @hunch[other] + 0.12 * F64(max(worth - bag.worth, 0))
    }
  }
}

fn hunch_from(sightings: [Sighting]) -> Hunch {
  var hunch: Hunch = [0.2; seat_count]
  for number, sighting in sightings {
    weighed = by_seat(seat => hunch[seat] * evidence(sightings, number, seat))
    hunch = swaps.swapped(normalized(weighed), sighting.partners)
    if sighting.is_dark { hunch = by_seat(seat => 0.6 * hunch[seat] + 0.08) }
    hunch = with_certainty(hunch, sighting.known)
  }

  hunch
}

// Fresh smell counts against a seat. So does clinging to a bag or opening a window, which is what
// makes it worth bluffing.
fn evidence(sightings: [Sighting], number: Int, seat: Seat) -> F64 {
  move = sightings[number].moves[seat]

  // Stet 56's JavaScript takes `move == some(Move.window)` to be true of any move, so this uses
  // `is`.
  level = F64(sightings[number].smell[seat]) * if move is some(:window) { 4.0 } else { 1.0 }
  lingering = if number == 0 { 0.0 } else { 0.6 * F64(sightings[number - 1].smell[seat]) }
  looks_guilty = move is some(:stay) or move is some(:window)
  (2.0 + max(level - lingering, 0.0)) * if looks_guilty { 1.6 } else { 1.0 }
}

fn with_certainty(hunch: Hunch, known: sightings.Known) -> Hunch {
  is_found = known.has(some(Bag.durian))
  normalized(by_seat(seat => match known[seat] {
    some(:durian) => 1.0
    some(_) => 0.0
    none => if is_found { 0.0 } else { hunch[seat] + 0.001 }
  }))
}

fn normalized(weights: Hunch) -> Hunch {
  total = weights.sum()
  by_seat(seat => weights[seat] / total)
}
