import widgets/dialog
import widgets/tooltips
import ./game
import ./keys
import ./views/controls { Controls }
import ./views/masthead { Masthead }
import ./views/outcome { Outcome }
import ./views/plates { Plates }
import ./views/stage { Stage }
import ./views/standings { Standings }
import ./views/trail { Trail }

view Page() {
  <div class="page" on.keydown={keys.press(event)}>
    <Masthead/>
    <main>
      <Stage/>
      <Plates/>
      if game.is_ride_over { <Outcome/> } else { <Controls/> }
    </main>
    <aside>
      <Trail/>
      <Standings/>
    </aside>
    <dialog.ConfirmDialog/>
    <tooltips.Tooltips/>
  </div>
}
