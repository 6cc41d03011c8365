// Small helpers for drawing on a canvas.
import browser
import math { tau }

pub type Pen = CanvasRenderingContext2D

pub data Point { x: F64, y: F64 }

pub fn Point.moved(self, x: F64, y: F64) -> Point { Point { x: @x + x, y: @y + y } }

pub fn Point.toward(self, other: Point, share: F64) -> Point {
  @moved((other.x - @x) * share, (other.y - @y) * share)
}

// A fixed number from 0 to 1 that looks random, for scattering things.
pub fn scatter(seed: Int) -> F64 {
  ((F64(seed) * 12.9898).sin_full_range() * 43_758.5453).floor_mod(1.0)
}

// A canvas that isn't on the page. It has at least one pixel, since an empty one can't be copied.
pub fn new_canvas(width: F64, height: F64) -> HTMLCanvasElement {
  canvas = document.create_element("canvas")
  canvas.width = max(width.ceil(), 1.0)
  canvas.height = max(height.ceil(), 1.0)
  canvas
}

const longest_side = 4096

// Gives a canvas as many pixels as it covers on the screen, and returns its width and height. A
// very large one gets fewer, by the same share each way.
pub fn fit_to_box(canvas: HTMLCanvasElement) -> (F64, F64) {
  (across, down) = (F64(canvas.client_width), F64(canvas.client_height))
  most_density = F64(longest_side) / max(max(across, down), 1.0)
  density = min(window.device_pixel_ratio.clamp(1.0, 2.0), most_density)
  width = (across * density).to_int_clamped(1, longest_side)
  height = (down * density).to_int_clamped(1, longest_side)

  // Setting either size wipes the canvas, even if it's the same as before.
  if canvas.width != width { canvas.width = width }
  if canvas.height != height { canvas.height = height }
  (F64(width), F64(height))
}

pub fn disc(pen: Pen, center: Point, radius: F64, color: Str) {
  pen.fill_style = color
  pen.begin_path()
  pen.arc(center.x, center.y, radius, 0, tau)
  pen.fill()
}

// A block with rounded corners, which rests on `foot`.
pub fn block(pen: Pen, foot: Point, width: F64, height: F64, color: Str) {
  pen.fill_style = color
  pen.begin_path()
  pen.round_rect(foot.x - width / 2.0, foot.y - height, width, height, min(width, height) / 2.5)
  pen.fill()
}

// Adds a line through the points to the pen's path.
pub fn trace_line(pen: Pen, points: [Point]) {
  for index, point in points {
    if index == 0 { pen.move_to(point.x, point.y) } else { pen.line_to(point.x, point.y) }
  }
}

pub fn line(pen: Pen, points: [Point], width: F64, color: Str) {
  pen.stroke_style = color
  pen.line_width = width
  pen.line_cap = :round
  pen.line_join = :round
  pen.begin_path()
  trace_line(pen, points)
  pen.stroke()
}

pub fn shape(pen: Pen, corners: [Point], color: Str) {
  pen.fill_style = color
  pen.begin_path()
  trace_line(pen, corners)
  pen.fill()
}

// `rgb` is three numbers, as in "255 200 0".
pub fn glow(pen: Pen, center: Point, radius: F64, rgb: Str, strength: F64) {
  light = pen.create_radial_gradient(center.x, center.y, 0, center.x, center.y, radius)
  light.add_color_stop(0, "rgb({rgb} / {strength})")
  light.add_color_stop(1, "rgb({rgb} / 0)")
  pen.fill_style = light
  pen.fill_rect(center.x - radius, center.y - radius, radius * 2.0, radius * 2.0)
}

// This is a little over 10, so that no rounding of a canvas's size takes it under.
const least_text_pixels = 10.5

// Raises a size of text until it can be read. `pixel` is the size of a pixel of the page, in the
// picture's units.
pub fn readable(size: F64, pixel: F64) -> F64 { max(size, least_text_pixels * pixel) }

// Bold text with a dark edge, so that it can be read over a crowd.
pub fn label(pen: Pen, text: Str, center: Point, size: F64, color: Str) {
  pen.font = "800 {size}px system-ui, 'Liberation Sans', sans-serif"
  pen.text_align = :center
  pen.text_baseline = :middle
  pen.line_join = :round
  pen.line_width = size / 4.0
  pen.stroke_style = "#0d1220"
  pen.stroke_text(text, center.x, center.y)
  pen.fill_style = color
  pen.fill_text(text, center.x, center.y)
}
