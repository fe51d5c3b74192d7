// The game that's being played. A move changes the day at once, and is then acted out. So the views
// read `seen` and `now`, which hold back whatever the player hasn't been shown yet.
import router
import ./art/film { Act }
import ./rules/day { Day }
import ./rules/swaps { Move }

const seed_count = 1_000_000

pub var day = Day(router.query("day")?.to_int() else Random.below(seed_count))
pub var act = Act.waiting
var act_began = Clock.monotonic()

pub live sightings = @day.seen_by(:you)

pub live seen = match @act {
  :waiting | :dealing => @sightings
  :driving => @sightings[..@sightings.size - 1]
  :searching => @sightings[..@sightings.size - 1] + [@day.latest_sighting().before_search()]
}

pub live now = @seen[@seen.size - 1]

pub live can_move = @act == :waiting and @day.is_riding()

pub live is_acting_out = @act is :driving | :searching
pub live is_ride_over = @act == :waiting and not @day.is_riding()

pub live standings = if @is_ride_over { @day.standings() } else { @day.standings_before_ride() }

pub fn seconds_into_act() -> F64 { F64((Clock.monotonic() - @act_began).ms()) / 1000.0 }

pub fn play(move: Move) {
  if not @can_move { return }
  @day.play(move)
  act_out_leg()
}

pub fn next_ride() {
  if not @is_ride_over or @day.is_over() { return }
  @day.board_next()
  deal()
}

pub fn new_day() {
  @day = Day(Random.below(seed_count))
  deal()
}

pub fn skip() {
  act_out_leg.stop()
  begin(:waiting)
}

// No move can be made during the deal, so a double click on "Next ride" doesn't make one.
action deal() {
  restart if running

  act_out_leg.stop()
  begin(:dealing)
  await sleep(film.dealing_time)
  begin(:waiting)
}

action act_out_leg() {
  restart if running

  begin(:driving)
  await sleep(film.driving_time)
  if @day.ride.latest().searched is not none {
    begin(:searching)
    await sleep(film.searching_time)
  }

  begin(:waiting)
}

fn begin(next: Act) {
  @act = next
  @act_began = Clock.monotonic()
}
