// The keyboard.
import widgets/shortcuts { Command }
import ./game
import ./playback
import ./rules/seats { seats }
import ./rules/swaps { Move }
import ./shown

pub type Order = play(Move) | skip | watch_again

// The number keys go by seat, from the front.
live swaps = seats.filter(seat => seat != shown.now.viewer).map(seat => Command {
  id: Order.play(:swap(seat)),
  label: "Swap with {game.day.name_in(seat)}",
  keys: "{seat + 1}",
})

pub live commands: List<Command<Order>> = @swaps + [
  Command { id: Order.play(:window), label: "Open window", keys: "w" },
  Command { id: Order.play(:stay), label: "Stay put", keys: "s" },
  Command { id: Order.skip, label: "Skip to the next stop", keys: "escape" },
  Command { id: Order.watch_again, label: "Watch again", keys: "r" },
]

var listener = shortcuts.Listener()

// A key that's held down makes only one move. Among friends, it doesn't press the button that has
// just taken the focus either.
pub fn press(event: KeyEvent) {
  if event.repeat {
    if not game.is_alone and event.key is "Enter" | " " { event.prevent_default() }
    return
  }

  order = @listener.press(event, @commands) else return
  match order {
    :play(move) => game.play(move)
    :skip => if playback.is_acting_out { playback.skip() }
    :watch_again => game.watch_again()
  }
}
