import browser
import ../paint/pen { Pen, draw_label, stroke_in }
import ../rules/galaxy { Galaxy, Region }
import ../rules/square { Square, light_years }
import ./camera { Camera }

// Outlines the region that's being counted, and its quarters. The whole galaxy is left bare.
pub fn draw_census(pen: Pen, camera: Camera, galaxy: Galaxy, region: Region) {
  if region.square.depth == 0 { return }
  if region.square.is_sector() {
    return draw_count(pen, camera, region.square, region.star_count)
  }

  for quarter in galaxy.quarters(region) {
    draw_count(pen, camera, quarter.square, quarter.star_count)
  }
}

fn draw_count(pen: Pen, camera: Camera, square: Square, star_count: Int) {
  center = camera.pixel_of(square.center())
  side = light_years(square.side()) * camera.scale()
  pen.begin_path()
  pen.rect(center.x - side / 2.0, center.y - side / 2.0, side, side)
  stroke_in(pen, "rgb(170 190 255 / 0.16)")
  draw_label(
    pen,
    star_count.with_commas(),
    center.x,
    center.y - side / 2.0 + 18.0,
    color: "#9aa5c8",
  )
}
