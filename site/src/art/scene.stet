// Paints one frame of one place, from back to front.
import browser
import ../rules/company { Company }
import ../rules/gardens { Garden }
import ../rules/lawn { Shelter }
import ../rules/site { Site }
import ./backdrop { Backdrop, Setting }
import ./camera { Camera, center_of }
import ./herd { Figure }
import ./house
import ./overlay { Overlay }
import ./props
import ./shapes { stamp }
import ./sky
import ./turf

pub fn paint(
  pen: CanvasRenderingContext2D,
  edit behind: Backdrop,
  company: Company,
  site: Site,
  figures: [Figure],
  plan: Overlay,
  seconds: F64,
) {
  (season, width, height) = (company.season(), pen.canvas.width, pen.canvas.height)
  behind.copy_to(pen, Setting { place: site.place, season, loft: company.loft, width, height })

  garden = gardens.garden(site.place)
  camera = Camera(garden)
  backdrop.aim(pen, camera)
  turf.paint_lawn(pen, site.lawn, season, seconds)
  house.paint_fridge(pen, garden, site.kitchen.is_fridge_open())
  if site.place != :shed { paint_pens(pen, garden, site.pens) }
  overlay.paint_under_staff(pen, plan, site.lawn)
  standing = site.lawn.shelters.filter(shelter => shelter.spot != plan.lifted or plan.held is none)
  paint_shelters_and_staff(pen, standing, figures, seconds)
  if site.place != :shed { sky.paint_weather(pen, camera, company, seconds) }
  sky.paint_evening(pen, camera, company, site)
  overlay.paint_over_staff(pen, plan, site.lawn)
  for figure in figures { figure.speak(pen, seconds, figures.size) }
}

// The pens are stacked at the gate.
fn paint_pens(pen: CanvasRenderingContext2D, garden: Garden, pens: Int) {
  gate = center_of(garden.gate())
  for level in 0..pens {
    stamp(pen, props.pen, gate.x + 14.0, gate.y + 22.0 - 38.0 * F64(level), scale: 0.8)
  }
}

// Whatever is lower on the canvas is nearer, and is painted later.
fn paint_shelters_and_staff(
  pen: CanvasRenderingContext2D,
  shelters: [Shelter],
  figures: [Figure],
  seconds: F64,
) {
  var painted = 0
  for shelter in shelters.sorted_by(shelter => shelter.spot.y) {
    center = center_of(shelter.spot)
    while figures.get(painted) is some(figure) and figure.at.y < center.y {
      figure.paint(pen, seconds)
      painted += 1
    }

    stamp(pen, props.shelter(shelter.design), center.x, center.y + 14.0)
  }

  for figure in figures[painted..] { figure.paint(pen, seconds) }
}
