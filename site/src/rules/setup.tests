fn refusal_of(typed: List<Text>) -> Refusal? {
  _ = players_named(typed) catch refusal { return refusal }
  none
}

test refusal_of {
  ["Ana", " ana "]                  => :bad_name(1, :taken)
  ["Ana", "Ben", "Cy", "Di", "BEN"] => :bad_name(4, :taken)
  ["Émile", "e\u{301}MILE"]         => :bad_name(1, :taken)
  ["", "Ben"]                       => :bad_name(0, :blank)
  ["Ana", " \u{a0}\u{3000}"]        => :bad_name(1, :blank)
  ["Ana", "Bartholomew"]            => :bad_name(1, :too_long)
  ["you", "Ben"]                    => :bad_name(0, :you)
  ["Ana", "Ben", "Cy", "Di", "YOU"] => :bad_name(4, :you)
  ["Ana", "Siti"]                   => :bad_name(1, :rival(:siti))
  ["raj", "Ben"]                    => :bad_name(0, :rival(:raj))
  ["Ana", "uncle raj"]              => :bad_name(1, :rival(:raj))
  ["Ana", "Ben", "Cy", "Tan"]       => :bad_name(3, :rival(:tan))
}

test "extra spaces and unseen characters don't make a new name" {
  expect refusal_of(["Ana", "Mr  Tan"]) == Refusal.bad_name(1, :rival(:tan))
  expect refusal_of(["Ana", "Mr\u{a0}Tan"]) == Refusal.bad_name(1, :rival(:tan))
  expect refusal_of(["Ana", "A\u{200b}na"]) == Refusal.bad_name(1, :taken)
  expect refusal_of(["Jo Li", "Jo  Li"]) == Refusal.bad_name(1, :taken)
  for unseen in ["\u{200b}", "\u{3164}"] {
    expect refusal_of(["Ana", unseen]) == Refusal.bad_name(1, :blank)
    expect refusal_of(["Ana", unseen.repeat(11)]) == Refusal.bad_name(1, :blank)
  }
}

test "names that only look alike are allowed, and are kept as they were typed" {
  for (first, second) in [("Jo Li", "JoLi"), ("Işık", "IŞIK"), ("Ana", "👨\u{200d}👩\u{200d}👧")] {
    expect players_named([first, second]).names == [first, second]
  }
}

test "a name is trimmed, and then may have ten characters of any kind" {
  expect players_named(["  Bartholome ", "b"]).names == ["Bartholome", "b"]
  for character in ["é", "e\u{301}", "榴", "👩‍👩‍👧"] {
    expect refusal_of(["Ana", character.repeat(10)]) is none
    expect refusal_of(["Ana", character.repeat(11)]) == Refusal.bad_name(1, :too_long)
  }
}

test "a rival's name is free once they have given up their place" {
  expect refusal_of(["Ana", "Mei"]) is none and refusal_of(["Auntie Mei", "Ben"]) is none
  expect refusal_of(["Mr Tan", "Siti", "Raj", "Mei", "Tan"]) is none
}

test "a lone player needs no name" {
  expect players_named([""]).is_alone() and players_named(["Siti"]).is_alone()
}

type Pick = Int where 0 <= it < 12

test "whatever is accepted, no two passengers go by the same name" (picks: [Pick; 5]) {
  pool: List<Text> = [
    "Ana", " ANA", "Ben", "Cy", "Di", "you", "mei", "Auntie Mei", "RAJ", "siti ", "Tan", "mr tan",
  ]
  for count in 1..=5 {
    players = players_named(picks[..count].map(pick => pool[pick])) catch _ { continue }
    expect Set.of(Passenger.all.map(it => players.label(it).lower_ascii())).size == 5
    expect Set.of(Passenger.all.map(it => players.nickname(it).lower_ascii())).size == 5
  }
}

// Every character that's a space, and every one that Unicode ignores by default.
const characters = List.filled_by(0xe1000, code => Char.of(code)).filter_map(it => it)
const spaces = characters.filter(it => it.is_space())
const ignorables = characters.filter(it => unicode.is_default_ignorable(it))

// A character that's slipped in before one of a name's own, or at its end.
data Padding { place: u8, is_space: Bool, pick: u16 }

// A space goes only where the name has one already, or at an end.
fn disguised(name: Str, paddings: [Padding]) -> Text {
  var parts: List<Text> = ["", ""]
  for character in name.chars { parts.insert(parts.size - 1, "{character}") }
  gaps = List.filled_by(parts.size, at => at).filter(at => parts[at].is_blank())
  for padding in paddings {
    (place, pick) = (Int(padding.place), Int(padding.pick))
    if padding.is_space {
      parts[gaps[place % gaps.size]].push_char(spaces[pick % spaces.size])
    } else {
      parts[place % parts.size].push_char(ignorables[pick % ignorables.size])
    }
  }

  parts.join("")
}

test "a name that's padded with spaces and unseen characters fares just as the plain one does" (
  first: [Padding; 3],
  second: [Padding; 3],
) {
  for name in ["", "you", "MR TAN", "siti", "jo li", "JoLi", "Jo", "e\u{301}", "Ben"] {
    for other in ["Jo Li", "É"] {
      expect refusal_of([disguised(other, first), disguised(name, second)])
        == refusal_of([other, name])
    }
  }
}

test "no space or ignorable character is a name by itself" {
  for character in spaces + ignorables {
    expect refusal_of(["Ana", "{character}"]) == Refusal.bad_name(1, :blank)
  }
}

test "a day number is a whole number, as in a link, or is left blank" {
  expect day_number("") is none and day_number("  ") is none
  expect day_number(" 10 ") == 10 and day_number("0") == 0 and day_number("-3") == -3
  for typed in ["ten", "1.5", "1 0", "99999999999999999999"] {
    expect day_number(typed) fails Refusal.bad_number
  }
}
