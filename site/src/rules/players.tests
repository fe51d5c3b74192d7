// The first `count` of Ana, Ben, Cy, Di and Ed, or a lone player.
pub fn party(count: Int) -> Players {
  names: List<Text> = ["Ana", "Ben", "Cy", "Di", "Ed"]
  Players { names: if count == 1 { [] } else { names[..count] } }
}

test "friends replace the rivals in order" {
  expect Passenger.all.map(it => party(1).label(it))
    == ["You", "Auntie Mei", "Uncle Raj", "Siti", "Mr Tan"]
  expect Passenger.all.map(it => party(3).label(it)) == ["Ana", "Ben", "Cy", "Siti", "Mr Tan"]
  expect Passenger.all.map(it => party(2).nickname(it)) == ["Ana", "Ben", "Raj", "Siti", "Tan"]
  expect party(1).rivals() == [:mei, :raj, :siti, :tan] and party(4).rivals() == [:tan]
}
