// Fits a garden and its kitchen to the canvas, and finds what's under the pointer.
import ../rules/gardens { Garden }
import ../rules/grass { Spot }

// The canvas's width over its height, which stage.css also sets.
pub const aspect = 1.6

// The width of a square in the scene's own units, whose origin is the garden's top left corner.
pub const cell = 100.0

// There's room for the kitchen and the patio on the left, and for a hedge on the other sides.
const left_margin = 320.0
const right_margin = 40.0
const top_margin = 85.0
const bottom_margin = 45.0

pub data Point { x: F64, y: F64 }

pub fn center_of(spot: Spot) -> Point {
  Point { x: (F64(spot.x) + 0.5) * cell, y: (F64(spot.y) + 0.5) * cell }
}

pub fn Point.spot(self) -> Spot {
  Spot {
    x: (@x / cell).floor().to_int_clamped(-99, 99),
    y: (@y / cell).floor().to_int_clamped(-99, 99),
  }
}

// The part of the scene that shows.
pub data Camera { left: F64, top: F64, width: F64, height: F64 }

pub fn Camera.new(garden: Garden) -> Camera {
  needed_width = F64(garden.columns) * cell + left_margin + right_margin
  needed_height = F64(garden.rows) * cell + top_margin + bottom_margin
  width = max(needed_width, needed_height * aspect)
  height = width / aspect
  left = -left_margin - (width - needed_width) / 2.0
  Camera { left, top: -top_margin - (height - needed_height) / 2.0, width, height }
}

// `across` and `down` run from 0 to 1 over the canvas.
pub fn Camera.point_at(self, across: F64, down: F64) -> Point {
  Point { x: @left + across * @width, y: @top + down * @height }
}

test "a garden and its kitchen door are all in view, and the edges of squares are exact" {
  camera = Camera(Garden { columns: 9, rows: 6, scenery: [] })
  expect camera.width.is_near(1260.0, 0.001)
  expect camera.point_at(319.0 / 1260.0, 0.5).spot() == Spot { x: -1, y: 2 }
  expect camera.point_at(321.0 / 1260.0, 0.5).spot() == Spot { x: 0, y: 2 }
  expect camera.point_at(1.0, 1.0).spot() == Spot { x: 9, y: 6 }
}
