// Where a star's planets are drawn. They're far larger than life, and their orbits evenly spaced.
import math { tau }
import ../rules/dice { fraction_of }
import ../rules/planet { Planet, planets_of }
import ../rules/square { light_years }
import ../rules/star { Star, StarKind }
import ./camera { Camera, Pixel, Shot }

// Lengths here are in the map's light years.
const outermost_orbit = 0.25
pub const system_span = 0.64

pub data Body { planet: Planet, x: F64, y: F64, radius: F64, orbit_radius: F64, angle: F64 }

pub fn bodies_of(star: Star) -> List<Body> {
  planets = planets_of(star)
  planets.map(planet => {
    orbit_radius = outermost_orbit * (0.22 + 0.78 * F64(planet.orbit + 1) / F64(planets.size))

    // Steps of the golden angle keep the planets well apart.
    angle = tau * (fraction_of(star.key()) + 0.382 * F64(planet.orbit))
    x = light_years(star.position().x) + orbit_radius * angle.cos()
    y = light_years(star.position().y) + orbit_radius * angle.sin()
    Body { planet, x, y, radius: 0.0025 * F64(planet.radius).cbrt(), orbit_radius, angle }
  })
}

pub table sun_radius(kind: StarKind) -> F64 {
  :pulsar or :white_dwarf                     => 0.007
  :red_dwarf                                  => 0.018
  :orange_dwarf or :yellow_sun or :white_star => 0.027
  :red_giant or :blue_giant                   => 0.042
}

pub fn Body.pixel(self, camera: Camera) -> Pixel { camera.project(@x, @y) }

// How far a pixel is from the planet's edge.
pub fn Body.gap_to(self, camera: Camera, pixel: Pixel) -> F64 {
  @pixel(camera).distance_to(pixel) - @radius * camera.scale()
}

pub fn Body.close_up(self) -> Shot {
  Shot { x: @x, y: @y, span: @radius * (if @planet.has_rings { 4.6 } else { 3.3 }) }
}
