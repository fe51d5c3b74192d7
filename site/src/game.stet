// The game that's being played. A move changes the day at once, and is then acted out. So the views
// read `seen` and `now`, which hold back whatever the watcher hasn't been shown yet.
import ./art/film { Act }
import ./rules/journal { Journal, Step }
import ./rules/passengers { Passenger }
import ./rules/players { Players }
import ./rules/swaps { Move }
import ./saves

const seed_count = 1_000_000

var journal = saves.opening_day else Journal { seed: Random.below(seed_count) }

pub var act = Act.waiting
var act_began = Clock.monotonic()
var latest_episode: Episode? = none

// This is never saved, and any change to the day covers the screen again.
var is_uncovered = false

pub live day = @journal.replay()
pub live is_alone = @day.players.is_alone()

// Whose eyes the page is drawn through. It's none while a whole group may be looking.
pub live watcher: Passenger? = if @is_alone or @is_uncovered {
  @day.passenger_in(@day.turn())
} else {
  none
}

pub live sightings = @day.seen_by(@watcher)

pub live seen = match @act {
  :waiting | :dealing => @sightings
  :driving => @sightings[..@sightings.size - 1]
  :searching => @sightings[..@sightings.size - 1] + [@day.latest_sighting(@watcher).before_search()]
}

pub live now = @seen[@seen.size - 1]

live is_at_stop = @act == :waiting and @day.is_riding()
pub live can_move = @is_at_stop and @watcher is not none
pub live is_covered = @is_at_stop and @watcher is none

pub live can_watch_again = @act == :waiting and @day.ride.legs.size > 1

pub live is_acting_out = @act is :driving | :searching
pub live is_ride_over = @act == :waiting and not @day.is_riding()

// The day is over as soon as its last move is made, but nobody knows until that's first shown.
pub live has_day_ended = @day.is_over() and (@is_ride_over or @latest_episode == :leg_again)
pub live is_untouched = @journal.steps.is_empty()

pub live standings = if @is_ride_over { @day.standings() } else { @day.standings_before_ride() }

// Takes up the day that another tab has saved.
pub fn follow(take newest: Journal) {
  @journal = newest
  @is_uncovered = false
  skip()
}

// A tab that was asleep may have missed another's moves. Then it catches up, and returns true.
fn had_to_catch_up() -> Bool {
  shown = copy @journal
  if saves.newest_day() is some(newest) and newest != shown {
    follow(newest)
    return true
  }

  false
}

// Every change to the day is made and saved here. A tab that has to catch up does that in place of
// making the change, and returns false.
fn change_to(take next: Journal) -> Bool {
  if had_to_catch_up() { return false }
  @journal = next
  @is_uncovered = false
  saves.keep_day(@journal)
  true
}

fn record(step: Step) -> Bool {
  if not change_to(Journal { ..@journal, steps: @journal.steps + [step] }) { return false }
  if @day.is_over() and @is_alone { saves.keep_if_best(@day.haul_of(:you).total()) }
  true
}

pub fn seconds_into_act() -> F64 { F64((Clock.monotonic() - @act_began).ms()) / 1000.0 }

pub fn uncover() {
  if @is_covered and not had_to_catch_up() { @is_uncovered = true }
}

pub fn play(move: Move) {
  legs_before = @day.ride.legs.size
  if @can_move and record(:play(move)) and @day.ride.legs.size > legs_before { act_out(:leg) }
}

pub fn watch_again() {
  // It writes neither the save nor the best day.
  claim never uses Storage.set

  if @can_watch_again and not had_to_catch_up() { act_out(:leg_again) }
}

pub fn next_ride() {
  if @is_ride_over and not @day.is_over() and record(:board_next) { act_out(:deal) }
}

// A fresh day, or one from an earlier version's save, isn't in this version's save yet. Until it
// is, a reload would deal another day, or read the old save again.
pub fn save_opening_day() { _ = change_to(@journal) }

pub fn open_linked_day(seed: Int) { _ = change_to(Journal { seed }) }

pub fn new_day() { _ = start_day(copy @journal.players, none) }

// The day is a fresh one if it has no `number`. Returns false if the tab had to catch up instead.
pub fn start_day(players: Players, number: Int?) -> Bool {
  if not change_to(Journal { seed: number else Random.below(seed_count), players }) { return false }
  act_out(:deal)
  true
}

pub fn skip() {
  act_out.stop()
  begin(:waiting)
}

// No move can be made during a deal, so a double click on "Next ride" doesn't make one.
type Episode = deal | leg | leg_again

// This is the only action, so that no timer outlives a skip or the start of the next episode.
action act_out(episode: Episode) {
  restart if running

  @latest_episode = episode
  match episode {
    :deal => {
      begin(:dealing)
      await sleep(film.dealing_time)
    }
    :leg | :leg_again => {
      begin(:driving)
      await sleep(film.driving_time)
      if @day.ride.latest().searched is not none {
        begin(:searching)
        await sleep(film.searching_time)
      }
    }
  }

  begin(:waiting)
}

fn begin(next: Act) {
  @act = next
  @act_began = Clock.monotonic()
}
