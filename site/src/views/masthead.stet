// The title, and the buttons that aren't moves.
import icons { Icon }
import ../consent
import ../game
import ../rules/day { ride_count }
import ../sound
import ./help { Help }
import ./lineup { Lineup }

pub view Masthead() {
  var shows_help = false
  var shows_lineup = false

  <header class="masthead">
    <h1>"Whose Bag " <em>"Smells"</em></h1>
    <p class="tagline">"One bag holds a durian. Get off the bus with it, and don’t get caught."</p>
    <p class="ride-number">"Ride {game.day.ride_number} of {ride_count}"</p>
    <button
      class="ghost icon"
      aria-label="Start a new day"
      data-tip="Start a new day"
      on.click={await start_over()}
    >
      <Icon name={icons.rotate_ccw}/>
    </button>
    <button
      class="ghost icon"
      aria-label="Mute"
      data-tip="Mute"
      aria-pressed={sound.is_muted}
      on.click={sound.toggle()}
    >
      <Icon name={if sound.is_muted { icons.volume_x } else { icons.volume_2 }}/>
    </button>
    <button aria-label="Players" on.click={@shows_lineup = true}>
      <Icon name={icons.users}/><span class="wide-only">"Players"</span>
    </button>
    <button aria-label="How to play" on.click={@shows_help = true}>
      <Icon name={icons.circle_help}/><span class="wide-only">"How to play"</span>
    </button>
  </header>
  if @shows_lineup { <Lineup on.close={@shows_lineup = false}/> }
  if @shows_help { <Help on.close={@shows_help = false}/> }
}

fn start_over() {
  if await consent.to_start_over() { game.new_day() }
}
