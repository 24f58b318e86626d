// Small helpers for drawing on a canvas.
import browser
import worker
import ./color { Bitmap }

pub type Pen = CanvasRenderingContext2D

pub fn canvas_of(bitmap: Bitmap) -> OffscreenCanvas {
  (width, height) = (Int(bitmap.width), Int(bitmap.height))
  canvas = OffscreenCanvas(width, height)
  pen = canvas.get_context("2d") else panic("a new canvas can be drawn on")
  pen.put_image_data(ImageData(Uint8ClampedArray(bitmap.bytes), width, height), 0, 0)
  canvas
}

// Paints on another core, so that the page stays smooth, or on this one if there's no worker.
pub fn in_background(paint: pure fn() -> Bitmap uses nothing) -> Bitmap {
  await worker.run(paint) else paint()
}
