// Where the deals, tunnels, gusts and rivals get their random numbers.
part of day

// Each leg has its own dice, so a seed gives the same deals and gusts however the day is played.
fn dice(seed: Int, ride_number: RideNumber, leg: Int) -> random.Rng {
  random.stream(seed, ride_number * (leg_count + 1) + leg)
}

fn dice_after(seed: Int, ride_number: RideNumber, leg: Int, rolls: Int) -> random.Rng {
  var rng = dice(seed, ride_number, leg)
  for _ in 0..rolls { _ = rng.next() }
  rng
}

fn board(seed: Int, ride_number: RideNumber) -> Ride {
  claim has_a_tunnel_before_each_check(result.route)

  var rng = dice(seed, ride_number, 0)
  route = Route.drawn(edit rng)
  deal = Deal.shuffled(edit rng)
  Ride(route, deal, draw_gust(edit rng))
}

fn draw_gust(edit rng: random.Rng) -> Gust {
  if rng.chance(0.5) { :forward } else { :backward }
}

// The leg's first roll is for the gust, and then everyone but the first player has one, from the
// front. So no rival's roll depends on what another was thinking, or on who else is a person.
//
// Giving each seat a roll would be simpler, but old saves and links depend on this order. They hold
// no rival's move, so any other order would turn them into different days.
internal fn Day.rival_dice(self, seat: Seat) -> random.Rng {
  rolls_before = if seat < @seat_of(:you) { 1 + seat } else { seat }
  dice_after(@seed, @ride_number, @ride.legs.size, rolls_before)
}
