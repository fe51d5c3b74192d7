// Skip goes away by itself, so a press that's meant for it can come late. For a moment, an unseen
// shield stands in its place and takes that press, whatever has been drawn there.
import browser
import icons { Icon }
import ../game
import ../playback

// It's half a second, and a little more for the time that the screen takes to change.
const shield_time = 550ms

data Spot { x: F64, y: F64, width: F64, height: F64 }

// Where in the window Skip was last drawn.
var spot: Spot? = none

task lower_shield {
  run while not playback.is_acting_out

  await sleep(shield_time)
  @spot = none
}

pub view Skip() {
  <button class="small" on.mount={await follow(element)} on.click={playback.skip()}>
    <Icon name={icons.fast_forward}/>"Skip"
  </button>
}

fn follow(button: HTMLElement) {
  loop {
    box = button.get_bounding_client_rect()
    @spot = Spot { x: box.x, y: box.y, width: box.width, height: box.height }
    _ = await Window.next_frame()
  }
}

// A press on it doesn't take the focus, and a touch doesn't become a click however late it lifts.
pub view Shield() {
  if not playback.is_acting_out and @spot is some(spot) {
    <div
      class="shield"
      role="presentation"
      style.left="{spot.x}px"
      style.top="{spot.y}px"
      style.width="{spot.width}px"
      style.height="{spot.height}px"
      on.mousedown={event.prevent_default()}
      on.touchstart={event.prevent_default()}
    ></div>
  }
}
