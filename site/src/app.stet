import widgets/dialog
import widgets/toasts
import widgets/tooltips
import ./game
import ./keys
import ./links
import ./saves
import ./sound { BrowserSpeaker, Speaker }
import ./views/controls { Controls }
import ./views/masthead { Masthead }
import ./views/outcome { Outcome }
import ./views/plates { Plates }
import ./views/skip { Shield }
import ./views/stage { Stage }
import ./views/standings { Standings }
import ./views/trail { Trail }

with Speaker = BrowserSpeaker {}

// Until a crash's moves are back, the day may only seem to have nothing to lose. So nothing is
// saved over it, and no link is followed, before then.
task open_page {
  await saves.crash_recovery()
  game.save_opening_day()
  await links.follow()
}

view Page() {
  <div class="page" on.keydown={keys.press(event)}>
    <Masthead/>
    // The focus falls back to here from any move's button, so it doesn't tell which one that was.
    <main tabindex="-1">
      <Stage/>
      <Plates/>
      if game.is_ride_over { <Outcome/> } else { <Controls/> }
    </main>
    <aside>
      <Trail/>
      <Standings/>
    </aside>
    <Shield/>
    <dialog.ConfirmDialog/>
    <toasts.ToastList/>
    <tooltips.Tooltips/>
  </div>
}
