// Paints one frame of one place, from back to front.
import browser
import ../rules/company { Company }
import ../rules/gardens { Garden }
import ../rules/lawn { Shelter }
import ../rules/site { Site }
import ./camera { Camera, center_of }
import ./grounds
import ./herd { Figure }
import ./house
import ./overlay { Overlay }
import ./props
import ./shapes { stamp }
import ./shed
import ./sky
import ./turf

pub fn paint(
  pen: CanvasRenderingContext2D,
  company: Company,
  site: Site,
  figures: [Figure],
  plan: Overlay,
  seconds: F64,
) {
  garden = gardens.garden(site.place)
  camera = Camera(garden)
  scale = F64(pen.canvas.width) / camera.width
  pen.set_transform(scale, 0, 0, scale, -camera.left * scale, -camera.top * scale)
  pen.line_cap = :round
  pen.line_join = :round

  if site.place == :shed {
    shed.paint_walls(pen, camera)
    grounds.paint_ground(pen, garden, false)
    shed.paint_furniture(pen, company.season(), company.loft)
  } else {
    paint_garden(pen, company, site, garden, seconds)
  }

  house.paint(pen, camera, site.place, garden, site.kitchen.is_fridge_open())
  overlay.paint_under_staff(pen, plan, site.lawn)
  standing = site.lawn.shelters.filter(shelter => shelter.spot != plan.lifted or plan.held is none)
  paint_shelters_and_staff(pen, standing, figures, seconds)
  if site.place != :shed { sky.paint_weather(pen, camera, company, seconds) }
  sky.paint_evening(pen, camera, company, site)
  overlay.paint_over_staff(pen, plan, site.lawn)
  for figure in figures { figure.speak(pen, seconds, figures.size) }
}

fn paint_garden(
  pen: CanvasRenderingContext2D,
  company: Company,
  site: Site,
  garden: Garden,
  seconds: F64,
) {
  season = company.season()
  grounds.paint_hedge(pen, Camera(garden), season)
  grounds.paint_fence(pen, garden)
  grounds.paint_ground(pen, garden, season == :winter)
  turf.paint_lawn(pen, site.lawn, season, seconds)
  grounds.paint_plants(pen, garden, season == :winter)

  gate = center_of(garden.gate())
  for level in 0..site.pens {
    stamp(pen, props.pen, gate.x + 14.0, gate.y + 22.0 - 38.0 * F64(level), scale: 0.8)
  }
}

// Whatever is lower on the canvas is nearer, and is painted later.
fn paint_shelters_and_staff(
  pen: CanvasRenderingContext2D,
  shelters: [Shelter],
  figures: [Figure],
  seconds: F64,
) {
  var painted = 0
  for shelter in shelters.sorted_by(shelter => shelter.spot.y) {
    center = center_of(shelter.spot)
    while figures.get(painted) is some(figure) and figure.at.y < center.y {
      figure.paint(pen, seconds)
      painted += 1
    }

    stamp(pen, props.shelter(shelter.design), center.x, center.y + 14.0)
  }

  for figure in figures[painted..] { figure.paint(pen, seconds) }
}
