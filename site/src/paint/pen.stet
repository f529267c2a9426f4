// Small things that all the painting shares.
import browser
import math { tau }
import ../rules/curve { Point }
import ./camera { Bounds, Camera }

pub type Pen = CanvasRenderingContext2D

pub const ink = "#3a1f47"
pub const cream = "#fff7ea"

// Wipes the canvas, matches it to the screen's pixels, and sets the pen to draw in centimeters.
pub fn begin(canvas: HTMLCanvasElement, pen: Pen, bounds: Bounds) -> Camera {
  ratio = window.device_pixel_ratio
  (width, height) = (max(F64(canvas.client_width), 1.0), max(F64(canvas.client_height), 1.0))
  canvas.width = (width * ratio).round().to_int_clamped()
  canvas.height = (height * ratio).round().to_int_clamped()

  camera = Camera.fitting(bounds, width, height)
  pen.scale(ratio, ratio)
  pen.translate(camera.origin.x, camera.origin.y)
  pen.scale(camera.scale, camera.scale)
  pen.line_cap = :round
  pen.line_join = :round
  camera
}

// Has the pen draw in the canvas's own pixels, as a Camera gives them, for a while.
pub fn in_pixels(pen: Pen, paint: fn()) {
  ratio = window.device_pixel_ratio
  pen.save()
  pen.set_transform(ratio, 0, 0, ratio, 0, 0)
  paint()
  pen.restore()
}

pub fn fill(pen: Pen, color: Str) {
  pen.fill_style = color
  pen.fill()
}

pub fn stroke(pen: Pen, color: Str, width: F64) {
  pen.stroke_style = color
  pen.line_width = width
  pen.stroke()
}

pub fn oval(pen: Pen, x: F64, y: F64, half_width: F64, half_height: F64) {
  pen.begin_path()
  pen.ellipse(x, y, half_width, half_height, 0, 0, tau)
}

pub fn circle(pen: Pen, center: Point, radius: F64) {
  oval(pen, center.x, center.y, radius, radius)
}

pub fn line_through(pen: Pen, points: [Point]) {
  pen.begin_path()
  for point in points { pen.line_to(point.x, point.y) }
}

// Browsers blur or enlarge a font that's under a pixel high, so this scales down a large one.
pub fn write(pen: Pen, text: Str, center: Point, height: F64, color: Str) {
  pen.save()
  pen.translate(center.x, center.y)
  pen.scale(height / 20.0, height / 20.0)
  pen.font = "bold 20px system-ui, sans-serif"
  pen.text_align = :center
  pen.text_baseline = :middle
  pen.fill_style = color
  pen.fill_text(text, 0, 1)
  pen.restore()
}
