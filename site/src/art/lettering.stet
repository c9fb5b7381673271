// Words on the canvas.
import browser

fn set_font(pen: CanvasRenderingContext2D, size: Int) {
  pen.font = "700 {size}px ui-rounded, 'Trebuchet MS', system-ui, sans-serif"
  pen.text_align = :center
  pen.text_baseline = :middle
}

// A speech bubble whose tail points at (x, y).
pub fn bubble(pen: CanvasRenderingContext2D, words: Str, x: F64, y: F64) {
  set_font(pen, 23)
  width = pen.measure_text(words).width + 24.0
  pen.fill_style = "#fffdf5"
  pen.begin_path()
  pen.round_rect(x - width / 2.0, y - 44.0, width, 36, 14)
  pen.move_to(x - 7.0, y - 9.0)
  pen.line_to(x + 7.0, y - 9.0)
  pen.line_to(x, y)
  pen.fill()
  pen.fill_style = "#4a3020"
  pen.fill_text(words, x, y - 26.0)
}

pub fn outlined(pen: CanvasRenderingContext2D, words: Str, x: F64, y: F64, size: Int, color: Str) {
  set_font(pen, size)
  pen.stroke_style = "#26351c"
  pen.line_width = size / 5
  pen.stroke_text(words, x, y)
  pen.fill_style = color
  pen.fill_text(words, x, y)
}
