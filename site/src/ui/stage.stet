// The canvas.
import browser
import ../art/camera { aspect }
import ../art/herd { Figure }
import ../art/scene
import ./game

var figures = List<Figure>()

fn animate(canvas: HTMLCanvasElement) {
  pen = canvas.get_context("2d") else return
  var last_frame = 0.0
  loop {
    now = await Window.next_frame()
    share = 1.0 - (-(now - last_frame) / 120.0 * game.speed.times).exp()
    last_frame = now
    @figures = herd.follow(@figures, game.company, game.site, share)
    fit(canvas)
    scene.paint(pen, game.company, game.site, @figures, now / 1000.0)
  }
}

// The canvas gets a pixel for each of the screen's, up to two for each of the page's.
fn fit(canvas: HTMLCanvasElement) {
  width = (F64(canvas.client_width) * min(window.device_pixel_ratio, 2.0)).to_int_clamped(1, 4000)
  if canvas.width == width { return }
  canvas.width = width
  canvas.height = (F64(width) / aspect).to_int_clamped(1, 4000)
}

pub view Stage() {
  <canvas on.mount={await animate(element)}></canvas>
}
