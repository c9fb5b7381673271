import browser
import ./art/camera { canvas_height, canvas_width }
import ./art/scene
import ./rules/company { Company }

var company = Company(1)

fn animate(canvas: HTMLCanvasElement) {
  pen = canvas.get_context("2d") else return
  loop {
    now = await Window.next_frame()
    scene.paint(pen, @company, @company.sites[1], now / 1000.0)
  }
}

view Page() {
  <main>
    <h1>"The Guinea Pig Lawn Company"</h1>
    <canvas width={canvas_width} height={canvas_height} on.mount={await animate(element)}></canvas>
  </main>
}
