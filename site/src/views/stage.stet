// The canvas, and the loop that paints it.
import browser
import icons { Icon }
import ../art/film
import ../art/layout
import ../art/pen { Pen }
import ../art/picture
import ../art/scene { Scene }
import ../game
import ../playback
import ../rules/seats { Seat }
import ../shown

// The seat that the pointer is over.
var pointed_at: Seat? = none

// Whoever gets the device next mustn't see who the last player was sizing up.
task forget_aim {
  restart on shown.watcher

  @pointed_at = none
}

// The passenger that a click would swap with.
live target = if game.can_move and @pointed_at != shown.now.viewer { @pointed_at } else { none }

// Clicking a rival is only a short way to their Swap button, which is what a keyboard uses.
pub view Stage() {
  <div class="stage">
    <div
      class="picture"
      role="presentation"
      class.aiming={@target is not none}
      on.pointermove={point(event)}
      on.pointerleave={@pointed_at = none}
      on.click={swap_at(event)}
    >
      <canvas
        role="img"
        aria-label="The bus, with five passengers and the conductor"
        on.mount={await animate(element)}
      ></canvas>
    </div>
    if game.can_watch_again {
      <button class="small again" on.click={game.watch_again()}>
        <Icon name={icons.rewind}/>"Watch again"
      </button>
    }
  </div>
}

fn point(event: PointerEvent) {
  scale = layout.width / event.width
  @pointed_at = layout.passenger_at(event.x * scale, event.y * scale)
}

fn swap_at(event: PointerEvent) {
  point(event)
  if @target is some(seat) { game.play(:swap(seat)) }

  // A finger doesn't stay over what it tapped.
  @pointed_at = none
}

fn animate(canvas: HTMLCanvasElement) {
  pen = canvas.get_context("2d") else return
  loop {
    clock = await Window.next_frame() / 1000.0
    var scene = film.frame(game.day, shown.sightings, playback.act, playback.seconds_into_act())
    if @target is some(seat) and shown.now.viewer is some(own) { scene.aim(own, seat) }
    fit(canvas, pen)
    if Window.matches_media("(prefers-reduced-motion: reduce)") {
      picture.draw(pen, Scene { ..scene, traveled: 0.0 }, 0.0)
    } else {
      picture.draw(pen, scene, clock)
    }
  }
}

// Gives the canvas about as many pixels as it has on the screen, and scales the picture to them.
fn fit(canvas: HTMLCanvasElement, pen: Pen) {
  (window_width, _) = Window.size()
  scale =
    (F64(window_width) * 1.4 / layout.width).clamp(0.5, 1.1) * min(window.device_pixel_ratio, 2.0)
  pixels = (layout.width * scale).to_int_clamped(1, 4000)
  if canvas.width != pixels {
    canvas.width = pixels
    canvas.height = (layout.height * scale).to_int_clamped(1, 4000)
  }

  pen.set_transform(scale, 0, 0, scale, 0, 0)
}
