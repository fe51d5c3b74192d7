// The sentences that say what has happened, and what's coming. `seen` is the latest sighting of
// whoever is looking, who may be a player or an onlooker.
import ./rules/bags { Bag }
import ./rules/day { Day }
import ./rules/hauls { Haul }
import ./rules/players { Players }
import ./rules/ranking { Standing }
import ./rules/route { Route, ends_in_check, leg_count, stop_names }
import ./rules/seats { Seat, seats }
import ./rules/setup { Refusal, longest_name }
import ./rules/sightings { Sighting }

pub fn priced(bag: Bag) -> Text { "the {bag.label} (${bag.worth})" }

// What a passenger was seen to do on a leg, in a few words.
pub fn deed(seen: Sighting, seat: Seat) -> Text {
  if seen.number == 0 { return "Just boarded" }
  partner = seen.partners[seat]
  match seen.moves[seat] {
    some(:swap(target)) if target == partner => "Swapped bags"
    _ if partner != seat => "Bag was taken"
    some(:swap(_)) => "Tried to swap"
    some(:window) => "Opened window"
    some(:stay) => "Stayed put"
    none => "Unseen"
  }
}

// What the last leg meant for the viewer.
pub fn recap(day: Day, seen: Sighting) -> Text {
  me = seen.viewer else return "The bus is at {stop_names[seen.number]}."
  bag = priced(seen.bag_in(me))
  if seen.number == 0 { return "You board with {bag}." }

  partner = seen.partners[me]
  if partner != me {
    if seen.moves[me] == :swap(partner) {
      return "You swapped with {day.name_in(partner)}, and got {bag}."
    }

    return "{day.name_in(partner)} took your bag, and left you {bag}."
  }

  match seen.moves[me] {
    some(:swap(target)) if seen.moves[target] == :stay =>
      "{day.name_in(target)} held on tight. You still have {bag}."
    some(:swap(target)) =>
      "{day.name_in(target)} swapped with someone else first. You still have {bag}."
    some(:window) => "You aired your seat, and still have {bag}."
    else => {
      grabbers = seats.filter(seat => seen.moves[seat] == :swap(me)).map(seat => day.name_in(seat))
      if grabbers.is_empty() {
        "You stayed put with {bag}."
      } else {
        "You held off {listed(grabbers)}, and still have {bag}."
      }
    }
  }
}

// What's going on until the bus reaches the next stop.
pub fn under_way(route: Route, leg: Int) -> Text {
  if route.is_dark(leg) { "Into the tunnel…" } else { "On to {stop_names[leg]}…" }
}

// This is none unless the conductor has just searched an innocent bag.
pub fn false_alarm(day: Day, seen: Sighting) -> Text? {
  seat = try seen.searched
  bag = seen.bag_in(seat)
  if bag == :durian { return none }
  owner = if seat == seen.viewer { "your" } else { "{day.name_in(seat)}’s" }
  "The conductor searched {owner} bag, and found only {bag.label}."
}

// What to allow for on the leg that's about to be played.
pub fn forecast(route: Route, leg: Int) -> Text {
  check = if leg == leg_count {
    "Last stop next: one more bag check, then everyone gets off."
  } else if ends_in_check(leg) {
    "Bag check at the next stop."
  } else {
    "Bag check in {if ends_in_check(leg + 1) { 2 } else { 3 }} stops."
  }

  if route.is_dark(leg) { "Tunnel ahead: swaps won’t be seen. {check}" } else { check }
}

// Advice for the first two stops of the day.
pub fn tip(day: Day, seen: Sighting) -> Text? {
  if day.ride_number > 1 or seen.number > 1 { return none }
  if seen.bag_in(try seen.viewer) == :durian {
    "Staying put stops thieves, but only a window hides the smell."
  } else if seen.number == 0 {
    "Follow your nose, and swap with someone who smells."
  } else {
    "The smell shows where the durian was before the last swaps."
  }
}

// While a ride lasts, these sentences take nothing from the day but who sits where. The others that
// are shown then aren't given the day at all.
pub proof fn news_cannot_tell(a: Day, b: Day, seen: Sighting) {
  require a.ride_number == b.ride_number and a.players == b.players
  require 0 <= seen.number <= leg_count
  require if seen.viewer is some(seat) { seen.known[seat] is not none }
  require if seen.searched is some(seat) { seen.known[seat] is not none }
  claim recap(a, seen) == recap(b, seen)
  claim false_alarm(a, seen) == false_alarm(b, seen)
  claim tip(a, seen) == tip(b, seen)
}

// An ending is shown to everyone, so only a lone player is called "you".
fn is_you(day: Day, seat: Seat) -> Bool { day.players.is_alone() and day.is_player_in(seat) }

// How the ride ended.
pub fn headline(day: Day) -> Text {
  match day.ride.fate() {
    :carried_off(seat) if is_you(day, seat) => "You got off with the durian!"
    :carried_off(seat) => "{day.name_in(seat)} got off with the durian."
    :confiscated(seat) if is_you(day, seat) => "You were caught with the durian!"
    :confiscated(seat) => "{day.name_in(seat)} was caught with the durian."
    :aboard => "The durian is still aboard."
  }
}

// What the ride's ending won or cost.
pub fn reckoning(day: Day) -> Text {
  var sentences = List<Text>()
  match day.ride.fate() {
    :carried_off(seat) if day.is_player_in(seat) =>
      sentences.push("That’s ${Bag.durian.worth}, and no conductor can take it back.")
    :confiscated(seat) => sentences.push(fine(day.haul_before_ride(day.passenger_in(seat))))
    else => {}
  }

  if takings(day) is some(kept) { sentences.push(kept) }
  sentences.join(" ")
}

fn fine(haul: Haul) -> Text {
  if haul.shopping == 0 {
    "There was no other shopping to lose."
  } else {
    "That costs ${haul.shopping} of other shopping."
  }
}

// What the players who haven't got the durian keep.
fn takings(day: Day) -> Text? {
  bags = day.ride.latest().deal.bags
  keepers = seats.filter(seat => day.is_player_in(seat) and bags[seat] != :durian)
  first = try keepers.first()
  verb = if is_you(day, first) { "keep" } else { "keeps" }
  parts = keepers.map(seat => if seat == first {
    "{day.name_in(seat)} {verb} {priced(bags[seat])}"
  } else {
    "{day.name_in(seat)} {priced(bags[seat])}"
  })

  "{listed(parts)}."
}

pub fn day_headline(players: Players, standings: [Standing]) -> Text {
  winners: List<Text> =
    standings.filter(standing => standing.place == 1).map(it => players.label(it.passenger))
  match winners {
    ["You"] => "You win the day!"
    [winner] => "{winner} wins the day"
    else => "{listed(winners)} share the day"
  }
}

pub fn belongings(haul: Haul) -> Text {
  shopping = "${haul.shopping} of shopping"
  if haul.durians == 0 {
    shopping
  } else {
    "{shopping} + {haul.durians.with_noun("durian", "durians")}"
  }
}

pub const unread_link = "That link's day number couldn't be read, so this isn't the linked day."

// Why a day wasn't started.
pub table reason(refusal: Refusal) -> Text {
  :bad_name(_, :blank)        => "A name can’t be blank."
  :bad_name(_, :too_long)     => "A name can have at most {longest_name} characters."
  :bad_name(_, :you)          => "“You” can’t be a name, since it means whoever’s turn it is."
  :bad_name(_, :taken)        => "Another player has that name."
  :bad_name(_, :rival(rival)) => "That name is taken, since {rival.label} is still aboard."
  :bad_number                 => "A day number has to be a whole number, such as 10."
}

pub fn listed(names: [Text]) -> Text {
  last = names.last() else return ""
  if names.size == 1 { last } else { "{names[..names.size - 1].join(", ")} and {last}" }
}
