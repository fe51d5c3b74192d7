// Who is playing. The first player takes the place of "You", and the others those of the rivals, in
// the order of their table.
import json { Json }
import ./passengers { Passenger }
import ./seats { seat_count }

// Someone who plays alone has no name.
pub data Players { names: List<Text> = [] } where names.size != 1 and names.size <= seat_count
pub Players is Json

pub fn Players.is_alone(self) -> Bool { @names.is_empty() }

pub fn Players.count(self) -> Int {
  if @is_alone() { 1 } else { @names.size }
}

// Whether a person chooses this passenger's moves.
pub fn Players.has(self, passenger: Passenger) -> Bool {
  claim result == (passenger == :you or Int(passenger) < @names.size)

  Int(passenger) < @count()
}

pub fn Players.rivals(self) -> List<Passenger> { Passenger.all.filter(it => not @has(it)) }

pub fn Players.label(self, passenger: Passenger) -> Text {
  @names.get(Int(passenger)) else passenger.label
}

pub fn Players.nickname(self, passenger: Passenger) -> Text {
  @names.get(Int(passenger)) else passenger.nickname
}
