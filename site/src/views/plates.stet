// A plate under each seat, with what's known about it and the button that swaps with it.
import icons { Icon }
import ../game
import ../rules/conductor
import ../rules/seats { Seat, seats }
import ../shown
import ../words

pub view Plates() {
  <ol class="plates" aria-label="Seats, from the front">
    for seat in seats { <Plate seat={seat}/> }
  </ol>
}

view Plate(seat: Seat) {
  live name = game.day.name_in(seat)
  live is_mine = shown.now.viewer == some(seat)
  live is_suspect = conductor.likeliest(shown.now.suspicion) == seat

  <li class="plate" class.mine={@is_mine} class.suspect={@is_suspect}>
    <h2>{@name}</h2>
    <p class="deed">{words.deed(shown.now, seat)}</p>
    <Gauge kind="smell" label="Smell" level={shown.now.smell[seat]} most={120}/>
    <Gauge
      kind="suspicion"
      label={if @is_suspect { "Suspect!" } else { "Suspicion" }}
      level={shown.now.suspicion[seat]}
      most={200}
    />
    if game.is_ride_over {
      <p class="holding">{game.day.ride.bag_at(seat)?.label else gone()}</p>
    } else if @is_mine {
      <p class="holding">{shown.now.bag_in(seat).label}</p>
    } else {
      if shown.now.known[seat] is some(bag) { <p class="sr-only">"Has {words.priced(bag)}"</p> }
      if shown.watcher is none {
        <div class="no-swap"></div>
      } else {
        <button
          aria-label="Swap with {@name}"
          aria-disabled={not game.can_move}
          on.click={game.play(:swap(seat))}
        >
          <Icon name={icons.arrow_left_right}/>"Swap"
        </button>
      }
    }
  </li>
}

// This stands in for the durian once it has left the bus.
fn gone() -> Str {
  if game.day.ride.fate() is :confiscated(_) { "caught!" } else { "got away!" }
}

view Gauge(kind: Literal, label: Str, level: Int, most: Int) {
  <div class="gauge {kind}">
    <span>{label}</span>
    <b>"{level}"</b>
    <div class="track"><div style.width="{min(100, level * 100 / most)}%"></div></div>
  </div>
}
