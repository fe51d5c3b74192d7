// Who is shown what. A move changes the day at once, and is acted out afterward. So the views read
// `so_far`, `now` and `standings`, which hold back whatever the watcher hasn't been shown yet.
import ./game
import ./playback
import ./rules/passengers { Passenger }

// Whose eyes the page is drawn through. It's none while a whole group may be looking.
pub live watcher: Passenger? = if game.is_private {
  game.day.passenger_in(game.day.turn())
} else {
  none
}

// The watcher's sighting of every leg, even one that's still being acted out.
pub live sightings = game.day.seen_by(@watcher)

pub live so_far = match playback.act {
  :waiting | :dealing => @sightings
  :driving => @sightings[..@sightings.size - 1]
  :searching =>
    @sightings[..@sightings.size - 1] + [game.day.latest_sighting(@watcher).before_search()]
}

pub live now = @so_far[@so_far.size - 1]

pub live standings = if game.is_ride_over {
  game.day.standings()
} else {
  game.day.standings_before_ride()
}
