// The canvas.
import browser
import ../art/camera { canvas_height, canvas_width }
import ../art/herd { Figure }
import ../art/scene
import ./game

var figures = List<Figure>()

fn animate(canvas: HTMLCanvasElement) {
  pen = canvas.get_context("2d") else return
  var last_frame = 0.0
  loop {
    now = await Window.next_frame()
    share = 1.0 - (-(now - last_frame) / 120.0 * game.speed.times).exp()
    last_frame = now
    @figures = herd.follow(@figures, game.company, game.site, share)
    scene.paint(pen, game.company, game.site, @figures, now / 1000.0)
  }
}

pub view Stage() {
  <canvas width={canvas_width} height={canvas_height} on.mount={await animate(element)}></canvas>
}
