// The day that's being played, what the players can do with it now, and doing that.
import ./playback { Episode }
import ./rules/journal { Journal, Step }
import ./rules/players { Players }
import ./rules/swaps { Move }
import ./saves

const seed_count = 1_000_000

var journal = saves.opening_day else Journal { seed: Random.below(seed_count) }

// This is never saved, and any change to the day covers the screen again.
var is_uncovered = false

pub live day = @journal.replay()
pub live is_alone = @day.players.is_alone()
pub live is_untouched = @journal.steps.is_empty()

// Whether the player who is due has the screen to themselves.
pub live is_private = @is_alone or @is_uncovered

// No move can be made during a deal either, so a double click on "Next ride" doesn't make one.
live is_at_stop = playback.act == :waiting and @day.is_riding()
pub live can_move = @is_at_stop and @is_private
pub live is_covered = @is_at_stop and not @is_private

pub live can_watch_again = playback.act == :waiting and @day.ride.legs.size > 1
pub live is_ride_over = playback.act == :waiting and not @day.is_riding()

// The day is over as soon as its last move is made, but nobody knows until that's first shown.
pub live has_day_ended = @day.is_over() and (@is_ride_over or playback.is_repeat)

pub fn uncover() {
  if @is_covered and not had_to_catch_up() { @is_uncovered = true }
}

pub fn play(move: Move) {
  legs_before = @day.ride.legs.size
  if @can_move and record(:play(move)) and @day.ride.legs.size > legs_before { show_leg(:leg) }
}

pub fn watch_again() {
  // It writes neither the save nor the best day.
  claim never uses Storage.set

  if @can_watch_again and not had_to_catch_up() { show_leg(:leg_again) }
}

fn show_leg(episode: Episode) {
  playback.act_out(episode, has_search: @day.ride.latest().searched is not none)
}

pub fn next_ride() {
  if @is_ride_over and not @day.is_over() and record(:board_next) { playback.act_out(:deal) }
}

pub fn new_day() { _ = start_day(copy @journal.players, none) }

// The day is a fresh one if it has no `number`. Returns false if the tab had to catch up instead.
pub fn start_day(players: Players, number: Int?) -> Bool {
  if not change_to(Journal { seed: number else Random.below(seed_count), players }) { return false }
  playback.act_out(:deal)
  true
}

pub fn open_linked_day(seed: Int) { _ = change_to(Journal { seed }) }

// The page may have opened on a fresh day, or on one that an earlier version saved. Until that's
// saved here, a reload would deal another day, or read the old save again.
pub fn save_opening_day() { _ = change_to(@journal) }

fn record(step: Step) -> Bool {
  if not change_to(Journal { ..@journal, steps: @journal.steps + [step] }) { return false }
  if @day.is_over() and @is_alone { saves.keep_if_best(@day.haul_of(:you).total()) }
  true
}

// Every change to the day is made and saved here. A tab that has to catch up does that in place of
// making the change, and returns false.
fn change_to(take next: Journal) -> Bool {
  if had_to_catch_up() { return false }
  @journal = next
  @is_uncovered = false
  saves.keep_day(@journal)
  true
}

// A tab that was asleep may have missed another's moves. Then it catches up, and returns true.
fn had_to_catch_up() -> Bool {
  before = copy @journal
  if saves.newest_day() is some(newest) and newest != before {
    follow(newest)
    return true
  }

  false
}

// Takes up the day that another tab has saved.
pub fn follow(take newest: Journal) {
  @journal = newest
  @is_uncovered = false
  playback.skip()
}
