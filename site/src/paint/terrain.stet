// Lays out a planet's ice, seas and clouds, so that each covers the share that its climate gives.
import math { tau }
import ../rules/noise
import ../rules/planet { Planet }

// A point on a globe whose radius is 1. The poles are on y, and a locked planet's star is along z.
pub data Spot { x: F64, y: F64, z: F64 }

pub fn Spot.new(turns: F64, y: F64) -> Spot {
  ring = (1.0 - y * y).sqrt()
  Spot { x: ring * (turns * tau).sin(), y, z: ring * (turns * tau).cos() }
}

// Noise with hills about 1 / `fineness` apart. Each `layout` is a different pattern.
pub fn Spot.noise(self, planet: Planet, layout: u32, fineness: F64, layers: u8) -> F64 {
  noise.solid(planet.key +% (layout *% 16), @x * fineness, @y * fineness, @z * fineness, layers)
}

// These are spread evenly, along a golden spiral.
const samples = List.filled_by(1_000, index => {
  Spot(F64(index) * 0.618034, (F64(index) + 0.5) / 500.0 - 1.0)
})

pub type Terrain { planet: Planet, sea_level: F64, ice_line: F64, cloud_line: F64 }

// Each is above 0 where there's land, ice or cloud. Ice may lie over land or sea.
pub data Ground { land: F64, ice: F64, cloud: F64 }

pub fn Terrain.new(planet: Planet) -> Terrain {
  ground = planet.ground()
  heights = samples.map(spot => height_at(planet, spot))
  chills = List.filled_by(samples.size, index => chill_at(planet, samples[index], heights[index]))
  ice_line = level_over(chills, 10 * (100 - ground.ice))
  var unfrozen = List<F64>()
  for index, height in heights {
    if chills[index] < ice_line { unfrozen.push(height) }
  }

  damps = samples.map(spot => damp_at(planet, spot))
  cloud_line = level_over(damps, 10 * (100 - planet.climate.cloud))
  Terrain { planet, sea_level: level_over(unfrozen, 10 * ground.sea), ice_line, cloud_line }
}

pub fn Terrain.at(self, spot: Spot, height: F64) -> Ground {
  Ground {
    land: height - @sea_level,
    ice: chill_at(@planet, spot, height) - @ice_line,
    cloud: if @planet.climate.cloud == 0 { -1.0 } else { damp_at(@planet, spot) - @cloud_line },
  }
}

pub fn height_at(planet: Planet, spot: Spot) -> F64 { spot.noise(planet, 0, 1.7, 7) }

// The cold gathers at the poles, or on the side that never sees the sun.
fn chill_at(planet: Planet, spot: Spot, height: F64) -> F64 {
  (if planet.is_locked { -spot.z } else { spot.y.abs() }) + 1.1 * height
}

// The winds draw the clouds out from east to west, and curl them.
pub fn damp_at(planet: Planet, spot: Spot) -> F64 {
  curl = 1.1 * spot.noise(planet, 1, 2.4, 1)
  Spot { x: spot.x + curl, y: 2.0 * spot.y + curl, z: spot.z - curl }.noise(planet, 2, 2.3, 6)
}

// A level that has `count` of the values below it. For none or all, it's well clear of them.
fn level_over(values: [F64], count: Int) -> F64 {
  if count <= 0 { -9.0 } else if count >= values.size { 9.0 } else { values.sorted()[count] }
}
