// How the ride ended, and after the last ride, how the day did.
import browser
import icons { Icon }
import widgets/dialog
import ../game
import ../saves
import ../shown
import ../words
import ./standings { Ranking }

pub view Outcome() {
  var shows_results = false

  <section
    class="panel outcome"
    class.won={game.day.has_player_got_away()}
    class.lost={game.day.ride.fate() is :confiscated(seat) and game.day.is_player_in(seat)}
  >
    <div id="outcome">
      <h2>{words.headline(game.day)}</h2>
      <p>{words.reckoning(game.day)}</p>
    </div>
    <button
      class="primary onward"
      autofocus
      aria-describedby="outcome"
      on.click={if game.day.is_over() { @shows_results = true } else { game.next_ride() }}
    >
      if game.day.is_over() { "Final results" } else { "Next ride" }
      <Icon name={icons.arrow_right}/>
    </button>
  </section>

  // Another tab may have moved on to a day that has no results yet.
  if @shows_results and game.day.is_over() { <Results on.close={@shows_results = false}/> }
}

view Results(on.close) {
  var was_copied: Bool? = none
  live link = "?day={game.day.seed}"

  fn copy_link() {
    (page, _) = window.location.href.cut('#')
    (site, _) = page.cut('?')
    @was_copied = await Clipboard.write(site + @link)
  }

  <dialog.Dialog class="results" aria-label="Final results" on.close={on.close()}>
    <h2 tabindex="-1" autofocus>{words.day_headline(game.day.players, shown.standings)}</h2>
    <Ranking/>
    if game.is_alone {
      <p class="note">"Your best day so far is ${saves.best_haul}."</p>
    } else if saves.best_haul > 0 {
      <p class="note">"The best day played alone is ${saves.best_haul}."</p>
    }
    <footer>
      <button on.click={await copy_link()}><Icon name={icons.link}/>"Challenge a friend"</button>
      <button class="primary" on.click={game.new_day()}>"Play another day"</button>
    </footer>
    <p class="note" role="status">
      match @was_copied {
        some(true) => "Link copied. It deals the same bags on the same roads."
        some(false) => "That couldn’t be copied. Add {@link} to this page’s address instead."
        none => ""
      }
    </p>
  </dialog.Dialog>
}
