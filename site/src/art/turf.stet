// Paints the grass, so that its height and what's growing in it can be read at a glance.
import browser
import ../rules/calendar { Season }
import ../rules/grass { Square }
import ../rules/lawn { Lawn }
import ../rules/luck
import ./camera { cell, center_of }
import ./shapes { Shape, dot, line, oval, stamp }

// Grass at the right height is bright and striped. Long grass is darker, and short grass yellow.
fn ground_color(square: Square, wanted: Int, season: Season) -> Text {
  stripe = 3 * ((square.spot.x + square.spot.y) % 2)
  if season == :winter { return "hsl(205 50% {93 + stripe}%)" }
  if square.is_tall() { return "hsl(72 42% 31%)" }
  if square.height < wanted { return "hsl(58 55% {66 + stripe}%)" }

  hue = if season == :autumn { 84 } else { 94 }
  excess = square.height - wanted
  if excess == 0 {
    "hsl({hue} 56% {60 + stripe}%)"
  } else {
    "hsl({hue + 14} 42% {47 - 4 * excess}%)"
  }
}

pub fn paint_lawn(pen: CanvasRenderingContext2D, lawn: Lawn, season: Season, seconds: F64) {
  for square in lawn.squares {
    pen.fill_style = ground_color(square, lawn.wanted, season)
    pen.fill_rect(F64(square.spot.x) * cell, F64(square.spot.y) * cell, cell + 1.0, cell + 1.0)
  }

  if season == :winter { return }
  pen.stroke_style = "#17350f1c"
  pen.line_width = 2
  for square in lawn.squares {
    pen.stroke_rect(F64(square.spot.x) * cell, F64(square.spot.y) * cell, cell, cell)
  }

  for square in lawn.squares {
    paint_blades(pen, square, square.height - lawn.wanted, seconds)
    paint_weeds(pen, square, square.height > lawn.wanted)
  }
}

// A number from -1 to 1 that's always the same for this square and question.
fn scatter(square: Square, question: Int) -> F64 {
  F64(luck.roll([square.spot.x, square.spot.y, question], 201) - 100) / 100.0
}

fn paint_blades(pen: CanvasRenderingContext2D, square: Square, excess: Int, seconds: F64) {
  center = center_of(square.spot)
  length = if square.is_tall() { 58.0 } else if excess > 0 { 13.0 + 8.0 * F64(excess) } else { 7.0 }
  sway = (seconds * 1.6 + center.x / 170.0 + center.y / 300.0).sin() * length / 9.0
  tufts = if excess > 0 { 7 } else { 4 }

  pen.begin_path()
  for tuft in 0..tufts {
    x = center.x + 36.0 * scatter(square, tuft)
    y = center.y - 30.0 + 76.0 * (F64(tuft) + 0.5) / F64(tufts)
    for lean in [-0.4, 0.0, 0.4] {
      tip = length * (1.0 - lean.abs() / 2.0)
      pen.move_to(x + lean * 10.0, y)
      pen.quadratic_curve_to(
        x + lean * 12.0,
        y - tip * 0.6,
        x + lean * (length + 8.0) + sway,
        y - tip,
      )
    }
  }

  pen.line_width = if square.plant == :fescue { 2.2 } else { 3.6 }
  pen.stroke_style = blade_color(square, excess)
  pen.stroke()
}

fn blade_color(square: Square, excess: Int) -> Str {
  if square.is_tall() { return "#b7b25a" }
  if excess < 0 { return "#aaa648" }
  if square.plant == :fescue {
    return if excess > 0 { "#93cfa8" } else { "#6fb67c" }
  }

  if excess > 0 { "#86c95e" } else { "#74b544" }
}

fn paint_weeds(pen: CanvasRenderingContext2D, square: Square, is_long: Bool) {
  drawing = match square.plant {
    :clover => if is_long { flowering_clover } else { clover }
    :dandelion if square.is_tall() => dandelion_clock
    :dandelion => if is_long { dandelion } else { rosette }
    else => return
  }

  center = center_of(square.spot)
  stamp(pen, drawing, center.x - 20.0, center.y - 4.0 + 12.0 * scatter(square, 20), scale: 0.9)
  stamp(pen, drawing, center.x + 20.0, center.y + 22.0 + 12.0 * scatter(square, 21))
}

const clover: List<Shape> = [
  line("M0 -7h0M7 4h0M-7 4h0", "#2f8551", 14),
  line("M0 -7h0M7 4h0M-7 4h0", "#7fd39a", 5),
]

const flowering_clover = clover + [dot(10, -15, 8, "#f3b6d5"), dot(8, -17, 4, "#fdeaf3")]

const rosette: List<Shape> = [
  line("M-13 -4L13 4M-11 6L11 -6M0 -9V8", "#4c9a3c", 5),
  dot(0, 0, 3, "#e9d44a"),
]

const stalk: List<Shape> = [line("M-14 -2L14 4M-12 6L12 -4M0 0Q3 -12 0 -22", "#2f7434", 5)]
const dandelion = stalk + [oval(0, -25, 12, 10, "#ffcf24"), oval(0, -25, 6, 5, "#f5a012")]
const dandelion_clock = stalk + [dot(0, -32, 15, "#ffffffb0"), dot(0, -32, 4, "#b9a877")]
