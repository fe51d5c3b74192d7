import ./game
import ./rules/day { ride_count }
import ./views/controls { Controls }
import ./views/outcome { Outcome }
import ./views/plates { Plates }
import ./views/stage { Stage }
import ./views/standings { Standings }
import ./views/trail { Trail }

view Page() {
  <div class="page">
    <header class="masthead">
      <h1>"Whose Bag " <em>"Smells"</em></h1>
      <p class="ride-number">"Ride {game.day.ride_number} of {ride_count}"</p>
    </header>
    <main>
      <Stage/>
      <Plates/>
      if game.is_ride_over { <Outcome/> } else { <Controls/> }
    </main>
    <aside>
      <Trail/>
      <Standings/>
    </aside>
  </div>
}
