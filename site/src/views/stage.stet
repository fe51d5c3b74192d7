// The canvas, and the loop that paints it.
import browser
import ../art/layout
import ../art/pen { Pen }
import ../art/picture
import ../art/film
import ../art/scene { Scene }
import ../game

pub view Stage() {
  <div class="stage">
    <canvas role="img" aria-label="The bus" on.mount={await animate(element)}></canvas>
  </div>
}

fn animate(canvas: HTMLCanvasElement) {
  pen = canvas.get_context("2d") else return
  loop {
    clock = await Window.next_frame() / 1000.0
    scene = film.frame(game.day, game.sightings, game.act, game.seconds_into_act())
    fit(canvas, pen)
    if Window.matches_media("(prefers-reduced-motion: reduce)") {
      picture.draw(pen, Scene { ..scene, traveled: 0.0 }, 0.0)
    } else {
      picture.draw(pen, scene, clock)
    }
  }
}

// Gives the canvas about as many pixels as it has on the screen, and scales the picture to them.
fn fit(canvas: HTMLCanvasElement, pen: Pen) {
  (window_width, _) = Window.size()
  scale =
    (F64(window_width) * 1.4 / layout.width).clamp(0.5, 1.0) * min(window.device_pixel_ratio, 2.0)
  pixels = (layout.width * scale).to_int_clamped(1, 4000)
  if canvas.width != pixels {
    canvas.width = pixels
    canvas.height = (layout.height * scale).to_int_clamped(1, 4000)
  }

  pen.set_transform(scale, 0, 0, scale, 0, 0)
}
