// Paints one frame of one place, from back to front.
import browser
import ../rules/company { Company }
import ../rules/gardens
import ../rules/site { Site }
import ./camera { Camera, center_of }
import ./grounds
import ./props
import ./shapes { stamp }
import ./turf

pub fn paint(pen: CanvasRenderingContext2D, company: Company, site: Site, seconds: F64) {
  garden = gardens.garden(site.place)
  camera = Camera(garden)
  scale = camera.scale
  pen.set_transform(scale, 0, 0, scale, -camera.left * scale, -camera.top * scale)
  pen.line_cap = :round
  pen.line_join = :round

  is_snowy = company.season() == :winter
  grounds.paint_hedge(pen, camera, company.season())
  grounds.paint_fence(pen, garden)
  grounds.paint_ground(pen, garden, is_snowy)
  turf.paint_lawn(pen, site.lawn, company.season(), seconds)
  grounds.paint_plants(pen, garden, is_snowy)
  for shelter in site.lawn.shelters {
    center = center_of(shelter.spot)
    stamp(pen, props.shelter(shelter.design), center.x, center.y + 20.0)
  }
}
