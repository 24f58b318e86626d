import browser
import ../map/camera { Pixel }
import ../paint/globe { paint_globe }
import ../rules/planet { Planet }

const side = 200.0

// A small picture of a planet. It's painted afresh from the planet, so it never needs saving.
pub view Portrait(planet: Planet) {
  <canvas
    key={planet.key}
    class="portrait"
    width="200"
    height="200"
    aria-hidden="true"
    on.mount={await draw(element, planet)}
  ></canvas>
}

fn draw(canvas: HTMLCanvasElement, planet: Planet) {
  pen = canvas.get_context("2d") else return
  globe = await paint_globe(planet, 112)
  radius = side * (if planet.has_rings { 0.23 } else if planet.moons > 0 { 0.31 } else { 0.36 })
  globe.draw(pen, Pixel { x: side / 2.0, y: side / 2.0 }, radius, sunward: -2.6)
}
