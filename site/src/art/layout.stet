// Where things are in the picture, in its own units. The front of the bus is on the left.
import ../rules/seats { Seat, seats }

pub const width = 1100.0
pub const height = 540.0

pub const seat_width = 160.0
pub const floor_y = 432.0
pub const head_y = 238.0
pub const card_y = 340.0
pub const searched_card_y = 280.0

const first_seat_left = 150.0

pub fn seat_x(seat: Seat) -> F64 { first_seat_left + seat_width * (F64(seat) + 0.5) }

// The seat whose passenger or card is at this point.
pub fn passenger_at(x: F64, y: F64) -> Seat? {
  if not (head_y - 50.0 <= y <= floor_y) { return none }
  seats.first_where(seat => (x - seat_x(seat)).abs() <= 62.0)
}
