// Drawings are lists of SVG paths, so that the canvas and the page's own icons can share them. A
// drawing's origin is where it meets the ground, and a square of lawn is 100 units wide.
import browser

// A shape with a `line_width` is stroked, and any other is filled.
pub data Shape { path: Text, color: Literal, line_width: Int = 0 }

pub fn blob(path: Str, color: Literal) -> Shape { Shape { path, color } }

pub fn line(path: Str, color: Literal, line_width: Int) -> Shape {
  Shape { path, color, line_width }
}

pub fn oval(x: Int, y: Int, across: Int, down: Int, color: Literal) -> Shape {
  arc = "a{across} {down} 0 1 0"
  blob("M{x - across} {y}{arc} {2 * across} 0{arc} {-2 * across} 0Z", color)
}

pub fn dot(x: Int, y: Int, radius: Int, color: Literal) -> Shape {
  oval(x, y, radius, radius, color)
}

// A rectangle with rounded corners.
pub fn slab(x: Int, y: Int, width: Int, height: Int, radius: Int, color: Literal) -> Shape {
  (across, down, arc) = (width - 2 * radius, height - 2 * radius, "a{radius} {radius} 0 0 1")
  blob(
    "M{x + radius} {y}h{across}{arc} {radius} {radius}v{down}{arc} {-radius} {radius}"
      + "h{-across}{arc} {-radius} {-radius}v{-down}{arc} {radius} {-radius}Z",
    color,
  )
}

pub fn shadow(across: Int) -> Shape { oval(0, 0, across, across / 5 + 2, "#1c301433") }

pub fn paint(pen: CanvasRenderingContext2D, shapes: [Shape]) {
  for shape in shapes {
    if shape.line_width == 0 {
      pen.fill_style = shape.color
      pen.fill(Path2D(shape.path))
    } else {
      pen.stroke_style = shape.color
      pen.line_width = shape.line_width
      pen.stroke(Path2D(shape.path))
    }
  }
}

pub fn stamp(pen: CanvasRenderingContext2D, shapes: [Shape], x: F64, y: F64, scale: F64 = 1.0) {
  pen.save()
  pen.translate(x, y)
  pen.scale(scale, scale)
  paint(pen, shapes)
  pen.restore()
}

// The same drawing as an inline picture. `frame` is its view box.
pub view Picture(shapes: [Shape], frame: Str, ...svg) {
  <svg viewBox={frame} aria-hidden="true" stroke-linecap="round" stroke-linejoin="round" ...>
    for at, shape in shapes key at {
      if shape.line_width == 0 {
        <path d={shape.path} fill={shape.color}/>
      } else {
        <path d={shape.path} fill="none" stroke={shape.color} stroke-width={shape.line_width}/>
      }
    }
  </svg>
}
