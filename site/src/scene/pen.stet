// Small helpers for drawing on a canvas.
import browser
import math { tau }
import vectors { vec2 }
import ../rules/shape { Point }

pub type Pen = CanvasRenderingContext2D

pub fn size_of(canvas: HTMLCanvasElement) -> Point {
  vec2(F64(canvas.client_width), F64(canvas.client_height))
}

// Gives the canvas a pixel for each of the screen's, and returns a pen that measures in CSS pixels.
pub fn pen_for(canvas: HTMLCanvasElement) -> Pen? {
  ratio = min(window.device_pixel_ratio, 2.0)
  pixels = size_of(canvas) * ratio
  (width, height) =
    (pixels.x.round().to_int_clamped(0, 8192), pixels.y.round().to_int_clamped(0, 8192))
  if width == 0 or height == 0 { return none }
  if canvas.width != width { canvas.width = width }
  if canvas.height != height { canvas.height = height }
  pen = try canvas.get_context("2d")
  pen.set_transform(ratio, 0, 0, ratio, 0, 0)
  pen
}

pub fn trace_line(pen: Pen, points: [Point]) {
  pen.begin_path()
  for point in points { pen.line_to(point.x, point.y) }
}

// A round patch of color that fades out toward its edge. `rgb` is three numbers, as in "255 0 0".
pub fn paint_glow(pen: Pen, center: Point, radius: F64, rgb: Str, strength: F64) {
  glow = pen.create_radial_gradient(center.x, center.y, 0, center.x, center.y, radius)
  glow.add_color_stop(0, "rgb({rgb} / {strength})")
  glow.add_color_stop(0.4, "rgb({rgb} / {strength * 0.5})")
  glow.add_color_stop(1, "rgb({rgb} / 0)")
  pen.fill_style = glow
  pen.begin_path()
  pen.arc(center.x, center.y, radius, 0, tau)
  pen.fill()
}

pub fn faded(pen: Pen, opacity: F64, paint: fn()) {
  if opacity <= 0.0 { return }
  pen.save()
  pen.global_alpha = pen.global_alpha * opacity
  paint()
  pen.restore()
}
