// The five seats, which are numbered from the front of the bus.

pub const seat_count = 5

pub type Seat = Int where 0 <= it < seat_count

pub const seats: [Seat; seat_count] = [0, 1, 2, 3, 4]

pub fn distance(a: Seat, b: Seat) -> Int {
  if a < b { b - a } else { a - b }
}

// An array with a value for each seat.
pub fn by_seat<T>(value: fn(Seat) -> T) -> [T; seat_count] {
  [value(0), value(1), value(2), value(3), value(4)]
}
