// Which act is being played out, and since when. The day has already changed by then, so nothing
// here reads it or changes it.
import ./art/film { Act }

pub type Episode = deal | leg | leg_again

pub var act = Act.waiting
var act_began = Clock.monotonic()
var latest_episode: Episode? = none

pub live is_acting_out = @act is :driving | :searching
pub live is_repeat = @latest_episode == :leg_again

pub fn seconds_into_act() -> F64 { F64((Clock.monotonic() - @act_began).ms()) / 1000.0 }

// This is the only action, so that no timer outlives a skip or the start of the next episode.
pub action act_out(episode: Episode, has_search: Bool = false) {
  restart if running

  @latest_episode = episode
  match episode {
    :deal => {
      begin(:dealing)
      await sleep(film.dealing_time)
    }
    :leg | :leg_again => {
      begin(:driving)
      await sleep(film.driving_time)
      if has_search {
        begin(:searching)
        await sleep(film.searching_time)
      }
    }
  }

  begin(:waiting)
}

pub fn skip() {
  act_out.stop()
  begin(:waiting)
}

fn begin(next: Act) {
  @act = next
  @act_began = Clock.monotonic()
}
