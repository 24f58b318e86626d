// Paints a flat map of a planet. Each pixel stands for the same area, and the middle of the map is
// the point that a locked planet turns to its star.
import ../rules/curves { ramp }
import ../rules/dice { Dice, mix }
import ../rules/planet { Planet }
import ./color { Bitmap, Color, hex }
import ./palette { Palette }
import ./terrain { Ground, Spot, Terrain, damp_at, height_at }

const shallows = hex(0x2a93b0)
const old_ice = hex(0x9dbfd8)
const snow = hex(0xf1f6fb)
const cloud_white = hex(0xffffff)
const cooling_lava = hex(0xd92b08)
const fresh_lava = hex(0xffd25e)

pub fn paint_surface(planet: Planet, rows: u16) -> Bitmap {
  var map = Bitmap(3 * rows, rows)
  (kind, palette, terrain) = (planet.kind(), Palette(planet), Terrain(planet))
  is_airless = planet.ground().pressure == 0
  equator = List.filled_by(map.width, column => Spot(F64(column) / F64(map.width) - 0.5, 0.0))
  for row in 0..rows {
    meridian = Spot(0.0, (2.0 * F64(row) + 1.0) / F64(rows) - 1.0)
    for column in 0..map.width {
      spot = Spot {
        x: equator[column].x * meridian.z,
        y: meridian.y,
        z: equator[column].z * meridian.z,
      }

      color = match kind {
        :hot_giant | :gas_giant | :ice_giant => banded(planet, palette, spot)
        :greenhouse => steaming(planet, palette, terrain, spot)
        :lava => molten(planet, palette, terrain, spot)
        :rock | :frozen if is_airless =>
          rocky(planet, palette, terrain, spot).times(cratering(planet, spot))
        else => rocky(planet, palette, terrain, spot)
      }

      map.set(column, row, color)
    }
  }

  map
}

fn rocky(planet: Planet, palette: Palette, terrain: Terrain, spot: Spot) -> Color {
  height = height_at(planet, spot)
  here = terrain.at(spot, height)
  grain = spot.noise(planet, 3, 5.0, 6)
  rock = palette.dark.toward(palette.light, ramp(height + grain, 0.68, 1.3))
  land = rock.toward(palette.lowland, ramp(here.land + 0.45 * grain, 0.36, 0.2))
  sea = palette.sea.toward(
    shallows,
    0.6 * ramp(here.land, -0.04, 0.005) + 0.3 * ramp(height, 0.3, 0.8),
  )
  crack = ramp((grain - 0.5).abs(), 0.014, 0.0)
  ice = snow.toward(old_ice, 0.75 * ramp(height, 0.62, 0.3) + 0.3 * crack)
  sea
    .toward(land, ramp(here.land, -0.002, 0.002))
    .toward(ice, ramp(here.ice, -0.006, 0.006))
    .toward(cloud_white, veiling(here))
}

// How much of the ground's color the clouds hide.
fn veiling(here: Ground) -> F64 { 0.92 * ramp(here.cloud, -0.02, 0.17) }

// These clouds are too thick to see through, so the dim ground shows only in their gaps.
fn steaming(planet: Planet, palette: Palette, terrain: Terrain, spot: Spot) -> Color {
  height = height_at(planet, spot)
  steam = palette.dark.toward(palette.light, ramp(damp_at(planet, spot), 0.15, 0.7))
  palette.dark.times(height).toward(steam, ramp(terrain.at(spot, height).cloud, -0.1, 0.01))
}

// How much lighter or darker craters make a spot. Space is cut into cubes of three sizes, each with
// a ball in it, and there's a crater wherever the ground passes through a ball.
fn cratering(planet: Planet, spot: Spot) -> F64 {
  var shade = 1.0
  for cubes in [2.7, 6.3, 14.1] {
    (x, y, z) = (spot.x * cubes + 20.3, spot.y * cubes + 20.6, spot.z * cubes + 20.1)
    cube = (x.floor() * 40.0 + y.floor()) * 40.0 + z.floor()
    var dice = Dice(mix(planet.key, u32(cube.to_int_clamped(0, 64_000))))
    across = x - x.floor() - dice.between(0.35, 0.65)
    down = y - y.floor() - dice.between(0.35, 0.65)
    deep = z - z.floor() - dice.between(0.35, 0.65)
    radius = dice.between(0.12, 0.29)
    out = (across * across + down * down + deep * deep).sqrt() / radius
    shade += 0.16 * ramp((out - 1.0).abs(), 0.2, 0.0)
    shade += (0.3 * down / radius - 0.13) * ramp(out, 1.0, 0.85)
  }

  shade
}

fn molten(planet: Planet, palette: Palette, terrain: Terrain, spot: Spot) -> Color {
  grain = spot.noise(planet, 3, 3.5, 6)
  height = height_at(planet, spot)
  heat = max(0.8 * ramp((grain - 0.5).abs(), 0.03, 0.0), ramp(height, 0.42, 0.28))
  palette.dark
    .toward(palette.light, ramp(height, 0.4, 0.7))
    .toward(cooling_lava, ramp(heat, 0.0, 0.6))
    .toward(fresh_lava, ramp(heat, 0.55, 1.1))
    .toward(cloud_white, veiling(terrain.at(spot, height)))
}

fn banded(planet: Planet, palette: Palette, spot: Spot) -> Color {
  // One great storm bends the bands around it.
  from_storm = (spot.x * spot.x + 5.0 * (spot.y - 0.3).powi(2) + (spot.z - 0.95).powi(2)).sqrt()
  storm = if planet.key % 2 == 0 { ramp(from_storm, 0.26, 0.0) } else { 0.0 }
  latitude = spot.y + 0.11 * spot.noise(planet, 0, 5.0, 5) + 0.3 * storm
  band = Spot { x: 0.03 * spot.x, y: latitude, z: 0.03 * spot.z }.noise(planet, 1, 5.5, 5)
  palette.dark.toward(palette.light, ramp(band, 0.25, 0.72))
}
