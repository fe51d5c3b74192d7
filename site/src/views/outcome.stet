// How the ride ended, and after the last ride, how the day did.
import icons { Icon }
import widgets/dialog
import ../game
import ../words
import ./standings { Ranking }

pub view Outcome() {
  var shows_results = false
  live fate = game.day.ride.fate()
  live me = game.day.seat_of(:you)

  <section
    class="panel outcome"
    class.won={@fate == :carried_off(@me)}
    class.lost={@fate == :confiscated(@me)}
  >
    <div id="outcome">
      <h2>{words.headline(game.day)}</h2>
      <p>{words.reckoning(game.day)}</p>
    </div>
    <button
      class="primary onward"
      autofocus
      aria-describedby="outcome"
      on.click={if game.day.is_over() { @shows_results = true } else { game.next_ride() }}
    >
      if game.day.is_over() { "Final results" } else { "Next ride" }
      <Icon name={icons.arrow_right}/>
    </button>
  </section>
  if @shows_results { <Results on.close={@shows_results = false}/> }
}

view Results(on.close) {
  <dialog.Dialog class="results" aria-label="Final results" on.close={on.close()}>
    <h2>{words.day_headline(game.standings)}</h2>
    <Ranking/>
    <footer>
      <button class="primary" autofocus on.click={game.new_day()}>"Play another day"</button>
    </footer>
  </dialog.Dialog>
}
