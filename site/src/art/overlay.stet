// The marks that help the player plan: the reach of shelters, heights and the cursor.
import browser
import ../rules/grass { Spot }
import ../rules/lawn { Lawn, Shelter }
import ./camera { cell, center_of }
import ./lettering
import ./props
import ./shapes { stamp }

// `held` is a shelter that the player is about to put down, and `lifted` is where it came from.
pub data Overlay { cursor: Spot?, held: Shelter?, lifted: Spot?, shows_heights: Bool }

pub fn paint_under_staff(pen: CanvasRenderingContext2D, overlay: Overlay, lawn: Lawn) {
  standing = lawn.shelters.filter(shelter => shelter.spot != overlay.lifted)
  spots = lawn.squares.map(square => square.spot)
  paint_border(pen, spots.filter(spot => standing.any(shelter => shelter.reaches(spot))))

  if overlay.held is some(held) {
    pen.fill_style = if can_put_down(overlay, lawn) { "#fff7b866" } else { "#e0402f44" }
    for spot in spots {
      if held.reaches(spot) {
        pen.fill_rect(F64(spot.x) * cell, F64(spot.y) * cell, cell, cell)
      }
    }
  }

  if overlay.cursor is some(spot) {
    pen.stroke_style = "#fffdf5"
    pen.line_width = 5
    pen.stroke_rect(F64(spot.x) * cell + 3.0, F64(spot.y) * cell + 3.0, cell - 6.0, cell - 6.0)
  }
}

pub fn paint_over_staff(pen: CanvasRenderingContext2D, overlay: Overlay, lawn: Lawn) {
  if overlay.shows_heights {
    for square in lawn.squares {
      center = center_of(square.spot)
      color = if square.height == lawn.wanted { "#ffe36b" } else { "#ffffff" }
      lettering.outlined(pen, "{square.height}", center.x - 32.0, center.y - 28.0, 30, color)
    }
  }

  if overlay.held is some(held) {
    center = center_of(held.spot)
    pen.global_alpha = if can_put_down(overlay, lawn) { 0.95 } else { 0.5 }
    stamp(pen, props.shelter(held.design), center.x, center.y, scale: 1.1)
    pen.global_alpha = 1
  }
}

fn can_put_down(overlay: Overlay, lawn: Lawn) -> Bool {
  spot = overlay.held?.spot else return false
  lawn.has_room_at(spot) or spot == overlay.lifted
}

// Draws a dashed line along each side of these squares that isn't shared with another of them.
fn paint_border(pen: CanvasRenderingContext2D, spots: [Spot]) {
  pen.begin_path()
  for spot in spots {
    center = center_of(spot)
    for (across, down) in [(1, 0), (-1, 0), (0, 1), (0, -1)] {
      if spots.has(Spot { x: spot.x + across, y: spot.y + down }) { continue }
      pen.move_to(
        center.x + F64(across + down) * cell / 2.0,
        center.y + F64(down + across) * cell / 2.0,
      )
      pen.line_to(
        center.x + F64(across - down) * cell / 2.0,
        center.y + F64(down - across) * cell / 2.0,
      )
    }
  }

  pen.stroke_style = "#fffdf5cc"
  pen.line_width = 4
  pen.set_line_dash([10.0, 12.5])
  pen.stroke()
  pen.set_line_dash(List<F64>())
}
