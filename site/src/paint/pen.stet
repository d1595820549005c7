// The few shapes that everything else is painted from.
import browser
import math { tau }

pub type Pen = CanvasRenderingContext2D

// Adds a circle to the path, so that several can be filled as one shape.
pub fn add_circle(pen: Pen, x: F64, y: F64, radius: F64) {
  pen.move_to(x + radius, y)
  pen.arc(x, y, radius, 0, tau)
}

pub fn disc(pen: Pen, color: Str, x: F64, y: F64, radius: F64) {
  pen.fill_style = color
  pen.begin_path()
  add_circle(pen, x, y, radius)
  pen.fill()
}

pub fn slab(pen: Pen, color: Str, left: F64, top: F64, width: F64, height: F64, corner: F64 = 0.0) {
  pen.fill_style = color
  pen.begin_path()
  pen.round_rect(left, top, width, height, corner)
  pen.fill()
}

pub fn set_font(pen: Pen, size: F64) { pen.font = "600 {size}px system-ui, sans-serif" }

// Writes text centered on a point, and squeezes it if it's wider than `room`.
pub fn write(pen: Pen, text: Str, color: Str, x: F64, y: F64, size: F64, room: F64 = 1000.0) {
  set_font(pen, size)
  pen.fill_style = color
  pen.text_align = :center
  pen.text_baseline = :middle
  pen.fill_text(text, x, y, room)
}
