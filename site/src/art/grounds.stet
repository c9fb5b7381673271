// Paints everything round the grass: the hedge, the patio, the paths and the beds.
import browser
import math { tau }
import ../rules/calendar { Season }
import ../rules/gardens { Garden, Scenery }
import ../rules/grass { Spot }
import ../rules/luck
import ./camera { Camera, cell, center_of }
import ./palace
import ./props
import ./shapes { Shape, line, slab, stamp }

const hedge_colors: List<List<Text>> = [
  ["#24512f", "#2d6238", "#3b7743"],
  ["#1f4d2b", "#296034", "#35733c"],
  ["#5c4423", "#94562a", "#c07a2e"],
  ["#7f98a6", "#c3d5df", "#f1f7fa"],
]

pub fn paint_hedge(pen: CanvasRenderingContext2D, camera: Camera, season: Season) {
  colors = hedge_colors[Int(season)]
  pen.fill_style = colors[0]
  pen.fill_rect(camera.left, camera.top, camera.width, camera.height)
  columns = (camera.width / 55.0).to_int_clamped(0, 99)
  rows = (camera.height / 55.0).to_int_clamped(0, 99)
  for layer in 1..=2 {
    radius = if layer == 1 { 30.0 } else { 14.0 }
    pen.fill_style = colors[layer]
    pen.begin_path()
    for row in 0..=rows + 1 {
      for column in 3..=columns + 1 {
        // The garden covers the middle, so only the leaves near an edge are worth drawing.
        if 2 < row < rows - 2 and column < columns - 2 { continue }
        x = camera.left + F64(column * 55 + luck.roll([row, column, 0], 30)) - F64(layer) * 6.0
        y = camera.top + F64(row * 55 + luck.roll([row, column, 1], 30)) - F64(layer) * 8.0
        pen.move_to(x, y)
        pen.arc(x, y, radius, 0, tau)
      }
    }

    pen.fill()
  }
}

pub fn paint_fence(pen: CanvasRenderingContext2D, garden: Garden) {
  pen.fill_style = "#cdbf9f"
  pen.fill_rect(-cell, -34, F64(garden.columns + 1) * cell, 9)
  for post in -3..garden.columns * 3 { stamp(pen, picket, (F64(post) + 0.5) * cell / 3.0, 0.0) }
}

const picket: List<Shape> = [
  shapes.blob("M-10 0V-48L0 -60L10 -48V0Z", "#fbf4e2"),
  line("M9 -1V-47", "#ddd0b2", 2),
]

const paving: List<Shape> = [
  slab(-50, -50, 101, 101, 0, "#b3a68f"),
  slab(-47, -47, 56, 45, 6, "#ddd2bb"),
  slab(13, -47, 34, 45, 6, "#d2c6ad"),
  slab(-47, 2, 34, 45, 6, "#d5c9b0"),
  slab(-9, 2, 56, 45, 6, "#e2d8c3"),
]

const soil: List<Shape> = [
  slab(-50, -50, 101, 101, 0, "#6d4c35"),
  line("M-36 -30h10M14 -38h12M-10 4h10M24 30h10M-34 36h12", "#57392660", 4),
]

const straw: List<Shape> = [
  slab(-50, -50, 101, 101, 0, "#e9cf8e"),
  line("M-38 -30l22 -6M8 -38l20 10M-14 2l24 -4M18 30l18 -10M-36 30l18 8", "#d3b063", 3),
  line("M-20 -16l16 8M22 -6l16 4M-6 36l16 -8", "#f8e8b8", 3),
]

// The flat parts go down before anything that stands up.
pub fn paint_ground(pen: CanvasRenderingContext2D, garden: Garden, is_snowy: Bool, is_grand: Bool) {
  patio = List.filled_by(garden.rows, y => (Spot { x: -1, y }, Scenery.paving))
  for (spot, scenery) in patio + garden.scenery {
    center = center_of(spot)
    tile = match scenery {
      :paving if is_grand and spot.y == garden.kitchen_door().y => palace.carpet
      :paving => if is_grand { palace.marble } else { paving }
      :straw => straw
      else => soil
    }

    stamp(pen, tile, center.x, center.y)
    if is_snowy {
      pen.fill_style = if scenery == :paving { "#eef5fac0" } else { "#dbe7f0" }
      pen.fill_rect(center.x - 50.0, center.y - 50.0, cell + 1.0, cell + 1.0)
    }
  }
}

pub fn paint_plants(pen: CanvasRenderingContext2D, garden: Garden, is_snowy: Bool, is_grand: Bool) {
  for (spot, scenery) in garden.scenery {
    center = center_of(spot)
    if is_grand and scenery == :ornament {
      palace.paint_statue(pen, center.x, center.y + 35.0, spot.x < garden.columns / 2)
      continue
    }

    drawing = match scenery {
      :flowers if not is_snowy => props.flower_beds[(spot.x + spot.y * 2) % props.flower_beds.size]
      :vegetables if not is_snowy => props.cabbages
      :shrub => if is_grand { palace.topiary } else { props.shrub }
      :ornament => props.gnome
      else => continue
    }

    stamp(pen, drawing, center.x, center.y + 35.0)
  }
}
