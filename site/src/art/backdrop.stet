// The parts of a scene that stay the same from frame to frame. They're most of its shapes, so
// they're painted once on a canvas of their own, and then copied.
import browser
import ../rules/calendar { Season }
import ../rules/gardens
import ../rules/places { Place }
import ./camera { Camera }
import ./grounds
import ./house
import ./palace
import ./shed

// Everything that a backdrop depends on. The size is in pixels.
pub data Setting { place: Place, season: Season, loft: Int, width: Int, height: Int }

pub type Backdrop { canvas: HTMLCanvasElement, setting: Setting? = none }

pub fn Backdrop.new() -> Backdrop { Backdrop { canvas: document.create_element("canvas") } }

pub fn Backdrop.copy_to(edit self, pen: CanvasRenderingContext2D, setting: Setting) {
  if @setting != setting {
    @setting = setting
    @canvas.width = setting.width
    @canvas.height = setting.height
    if @canvas.get_context("2d") is some(own_pen) { paint(own_pen, setting) }
  }

  pen.reset_transform()
  pen.draw_image(@canvas, 0, 0)
}

// Sets a pen to draw in the scene's own units.
pub fn aim(pen: CanvasRenderingContext2D, camera: Camera) {
  scale = F64(pen.canvas.width) / camera.width
  pen.set_transform(scale, 0, 0, scale, -camera.left * scale, -camera.top * scale)
  pen.line_cap = :round
  pen.line_join = :round
}

fn paint(pen: CanvasRenderingContext2D, setting: Setting) {
  garden = gardens.garden(setting.place)
  camera = Camera(garden)
  is_grand = setting.place == :palace
  aim(pen, camera)
  if setting.place == :shed {
    shed.paint_walls(pen, camera)
    grounds.paint_ground(pen, garden, false, is_grand)
    shed.paint_furniture(pen, setting.season, setting.loft)
  } else {
    grounds.paint_hedge(pen, camera, setting.season)
    if is_grand { palace.paint_railings(pen, garden) } else { grounds.paint_fence(pen, garden) }
    grounds.paint_ground(pen, garden, setting.season == :winter, is_grand)
    grounds.paint_plants(pen, garden, setting.season == :winter, is_grand)
  }

  house.paint_room(pen, camera, setting.place, garden)
}
