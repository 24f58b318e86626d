// Small helpers for drawing on a canvas.
import browser
import math { tau }
import worker
import ../map/camera { Pixel }
import ./color { Bitmap }

pub type Pen = CanvasRenderingContext2D

pub fn trace_circle(pen: Pen, center: Pixel, radius: F64) {
  pen.begin_path()
  pen.arc(center.x, center.y, radius, 0, tau)
}

pub fn stroke_in(pen: Pen, color: Str, width: F64 = 1.0) {
  pen.stroke_style = color
  pen.line_width = width
  pen.stroke()
}

// The text is centered, and has a dark edge so that it can be read over anything.
pub fn draw_label(pen: Pen, text: Str, x: F64, y: F64, color: Str = "#c9cee0") {
  pen.font = "12px system-ui, sans-serif"
  pen.text_align = :center
  pen.line_join = :round
  pen.line_width = 3
  pen.stroke_style = "rgb(4 5 12 / 0.75)"
  pen.stroke_text(text, x, y)
  pen.fill_style = color
  pen.fill_text(text, x, y)
}

pub fn canvas_of(bitmap: Bitmap) -> OffscreenCanvas {
  (width, height) = (Int(bitmap.width), Int(bitmap.height))
  canvas = OffscreenCanvas(width, height)
  pen = canvas.get_context("2d") else panic("a new canvas can be drawn on")
  pen.put_image_data(ImageData(Uint8ClampedArray(bitmap.bytes), width, height), 0, 0)
  canvas
}

// Paints on another core, so that the page stays smooth, or on this one if there's no worker.
pub fn in_background(paint: pure fn() -> Bitmap uses nothing) -> Bitmap {
  await worker.run(paint) else paint()
}
