// Asks who is playing, and starts their day.
import widgets/dialog
import ../consent
import ../game
import ../rules/seats { seat_count }
import ../rules/setup { Refusal }
import ../words

type PlayerCount = Int where 1 <= it <= seat_count

pub view Lineup(on.close) {
  var count: PlayerCount = game.day.players.count()
  var names = List.filled_by(seat_count, player => game.day.players.names.get(player) else "")

  // This doesn't start as the present day's number, with which anyone could look at its deals.
  var day_number = ""
  var refusal: Refusal? = none

  fn start() {
    @refusal = none
    (players, seed) = {
      (setup.players_named(@names[..@count]), setup.day_number(@day_number))
    } catch refused {
      Window.focus(if refused is :bad_name(player, _) { "player-{player}" } else { "day-number" })
      @refusal = refused
      return
    }

    if await consent.to_lose_moves("Start a new day?") {
      // If this tab had to catch up instead, what was typed stays for a second try.
      if not game.start_day(players, seed) { return }
    }

    await on.close()
  }

  <dialog.Dialog class="lineup" aria-label="Who’s playing?" on.close={on.close()}>
    <h2>"Who’s playing?"</h2>
    <form on.submit={await start()} on.input={@refusal = none}>
      <label>
        "How many players"
        <select value={edit @count}>
          for choice in 1..=seat_count { <option value="{choice}">"{choice}"</option> }
        </select>
      </label>
      <Field
        id="day-number"
        label="Day number"
        text={edit @day_number}
        refusal={if @refusal is some(:bad_number) { @refusal } else { none }}
        placeholder="Blank for a fresh day"
      />
      if @count > 1 {
        for player in 0..@count {
          <Field
            id="player-{player}"
            label="Player {player + 1}"
            text={edit @names[player]}
            refusal={
              if @refusal is some(:bad_name(at, _)) and at == player { @refusal } else { none }
            }
          />
        }
      }
      <footer>
        <button type="button" on.click={on.close()}>"Cancel"</button>
        <button class="primary">"Start"</button>
      </footer>
    </form>
  </dialog.Dialog>
}

view Field(label: Str, edit text: Text, refusal: Refusal?, ...input) {
  <div>
    <label>
      {label}
      <input ... autocomplete="off" aria-invalid={refusal is not none} value={edit @text}/>
    </label>
    if refusal is some(refused) { <p class="reason" role="alert">{words.reason(refused)}</p> }
  </div>
}
