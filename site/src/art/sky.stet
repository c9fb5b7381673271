// Weather, dusk, and the coins that a client counts out in the evening.
import browser
import math { pi }
import ../rules/books { dollars }
import ../rules/calendar
import ../rules/company { Company, evening_ticks }
import ../rules/luck
import ../rules/site { Site }
import ./camera { Camera, cell, center_of }
import ./lettering
import ./shapes { Shape, blob, dot, line, stamp }

const raindrop: List<Shape> = [line("M0 0L-7 28", "#e6f3ffb0", 3)]
const snowflake: List<Shape> = [dot(0, 0, 7, "#b5cddc"), dot(0, 0, 6, "#ffffff")]

const leaf: List<Shape> = [
  blob("M-12 4Q-6 -14 13 -7Q8 12 -12 4Z", "#e0782c"),
  line("M-14 6L6 -3", "#9a4a1c", 2),
]

const coin: List<Shape> = [
  dot(0, 2, 17, "#b9821a"),
  dot(0, 0, 17, "#ffd23f"),
  line("M-7 0L-2 6L8 -6", "#a06c10", 4),
]

pub fn paint_weather(
  pen: CanvasRenderingContext2D,
  camera: Camera,
  company: Company,
  seconds: F64,
) {
  match company.weather() {
    :rain => {
      tint(pen, camera, "#27406033")
      paint_falling(pen, camera, raindrop, 70, seconds * 900.0)
    }
    :snow => paint_falling(pen, camera, snowflake, 60, seconds * 70.0)
    :heat => tint(pen, camera, "#ffb62e26")
    :fair => if company.season() == :autumn { paint_falling(pen, camera, leaf, 9, seconds * 60.0) }
  }
}

// Each piece has a track of its own, and starts again at the top when it reaches the bottom.
fn paint_falling(
  pen: CanvasRenderingContext2D,
  camera: Camera,
  piece: [Shape],
  count: Int,
  fallen: F64,
) {
  outdoor_width = camera.left + camera.width + cell
  for track in 0..count {
    y = fallen * (1.0 + F64(track % 5) / 8.0) + F64(luck.roll([track, 0], 1000))
    x = F64(luck.roll([track, 1], 1000)) / 1000.0 * outdoor_width + 18.0 * (y / 90.0).sin()
    stamp(pen, piece, x - 0.8 * cell, camera.top + y.floor_mod(camera.height))
  }
}

fn tint(pen: CanvasRenderingContext2D, camera: Camera, color: Str) {
  pen.fill_style = color
  pen.fill_rect(camera.left, camera.top, camera.width, camera.height)
}

pub fn paint_evening(pen: CanvasRenderingContext2D, camera: Camera, company: Company, site: Site) {
  if not company.is_evening() { return }
  progress = F64(company.tick - calendar.ticks_in(company.day())) / F64(evening_ticks)
  tint(pen, camera, "rgb(44 28 84 / {0.22 * (progress * pi).sin()})")

  inspection = site.inspection else return
  if inspection.day != company.day() or inspection.squares == 0 { return }
  for square in site.lawn.squares {
    if square.height != site.lawn.wanted { continue }
    center = center_of(square.spot)
    stamp(pen, coin, center.x, center.y - 12.0 - 22.0 * progress)
  }

  sum = "{inspection.squares} × {dollars(site.rate())} = {dollars(inspection.fee)}"
  middle = (camera.left + camera.width - cell) / 2.0
  size = (camera.width / 22.0).to_int_clamped(1, 200)
  lettering.outlined(pen, sum, middle, camera.top + F64(size), size, "#ffe36b")
}
