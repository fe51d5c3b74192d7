// What may be typed to set up a day.
import unicode
import ./passengers { Passenger }
import ./players { Players }
import ./seats { seat_count }

pub const longest_name = 10

pub type Flaw = blank | too_long | you | taken | rival(Passenger)

// `player` counts from 0.
pub type Refusal = bad_name(player: Int, flaw: Flaw) | bad_number

// `typed` has an item for each player. A lone player's is ignored.
pub fn players_named(typed: [Text]) -> Players {
  require 1 <= typed.size <= seat_count
  claim if succeeds { result.count() == typed.size }

  if typed.size == 1 { return Players {} }
  players = Players { names: typed.map(name => unicode.trim(name)) }
  for player in 0..typed.size {
    if flaw_in(players, player) is some(flaw) { fail Refusal.bad_name(player, flaw) }
  }

  players
}

// Of two names that are the same, it's the later one that's at fault.
fn flaw_in(players: Players, player: Int) -> Flaw? {
  name = players.names[player]
  if key_of(name).is_empty() { return :blank }
  if unicode.grapheme_count(name) > longest_name { return :too_long }
  if is_same(name, Passenger.you.label) { return :you }
  if players.names[..player].any(other => is_same(name, other)) { return :taken }
  rival =
    try players.rivals().first_where(it => is_same(name, it.label) or is_same(name, it.nickname))
  :rival(rival)
}

fn is_same(a: Str, b: Str) -> Bool { key_of(a) == key_of(b) }

// A name as it's compared. The unseen characters go first, since one can stand between two spaces,
// or between a letter and its accent.
fn key_of(name: Str) -> Text {
  visible = unicode.split_where(name, unicode.is_default_ignorable).join("")
  unicode.name_key(unicode.words(visible).join(" "))
}

// This is none if the field was left blank.
pub fn day_number(typed: Str) -> Int? {
  digits = unicode.trim(typed)
  if digits.is_empty() { return none }
  number = digits.to_int() else fail Refusal.bad_number
  number
}
