// A planet's ice, seas and clouds follow from its star's light, its distance and its size, and no
// dice are rolled here. The model is a toy, tuned so that our own planets come out about right.

// In ten-thousandths of the Sun's.
pub type Luminosity = Int where 1 <= it <= 2_000_000_000

// In thousandths of the Earth's distance from the Sun.
pub type Distance = Int where 1 <= it <= 50_000_000

// In thousandths of what the Earth gets.
pub type Starlight = Int where 0 <= it <= most_starlight

// As a percentage of the Earth's.
pub type Radius = Int where 15 <= it <= 1_500

pub type Percent = Int where 0 <= it <= 100

const most_starlight = 20_000_000

// A planet this large holds on to its hydrogen, and has no ground.
pub const smallest_giant = 220

// With this much starlight, the seas evaporate and their steam traps ever more heat.
const runaway_starlight = 1_800

const rock_melts_at = 1_000

// Ice, sea and land are shares of the ground, and pressure is a percentage of the Earth's.
pub data Surface { pressure: Int, ice: Percent, sea: Percent, land: Percent }

// A giant has no surface.
pub data Climate { starlight: Starlight, kelvin: Int, cloud: Percent, surface: Surface? }

pub fn Climate.celsius(self) -> Int { @kelvin - 273 }

pub fn starlight(luminosity: Luminosity, distance: Distance) -> Starlight {
  min(luminosity * 100_000 / (distance * distance), most_starlight)
}

pub fn climate_of(luminosity: Luminosity, distance: Distance, radius: Radius) -> Climate {
  claim (result.surface is none) == (radius >= smallest_giant)
  claim if result.surface is some(ground) {
    ground.ice + ground.sea + ground.land == 100
      and (ground.pressure > 0 or (ground.sea == 0 and result.cloud == 0))
      and (ground.sea == 0 or 240 < result.kelvin < boiling_point(ground.pressure))
      and (ground.ice == 0 or result.kelvin < 295)
  }

  light = starlight(luminosity, distance)
  bare = bare_kelvin(light)
  if radius >= smallest_giant {
    return Climate { starlight: light, kelvin: bare, cloud: 100, surface: none }
  }

  air = air_kept(radius, bare)
  is_runaway = air > 0 and light >= runaway_starlight and bare < rock_melts_at
  pressure = if is_runaway { min(air * 150, 10_000) } else { air }
  kelvin = bare + min(bare, 300) * pressure.isqrt() * 13 / 1_000
  surface = surface_of(radius, pressure, kelvin)
  cloud = if is_runaway { min(pressure / 20, 100) } else { cloud_over(surface) }
  Climate { starlight: light, kelvin, cloud, surface }
}

// The temperature with no air, which goes as the fourth root of the light. Nothing is below 30 K.
fn bare_kelvin(light: Starlight) -> Int { max((light * 4_228_251).isqrt().isqrt(), 30) }

// Gravity holds the air, and heat drives it off.
fn air_kept(radius: Radius, kelvin: Int) -> Int {
  grip = max(radius * radius / 100 - kelvin / 9, 0)
  grip * grip / 51
}

// Past 220 atmospheres, more pressure doesn't raise it.
fn boiling_point(pressure: Int) -> Int {
  300 + (pressure.clamp(0, 22_000) * 284_000).isqrt().isqrt()
}

fn surface_of(radius: Radius, pressure: Int, kelvin: Int) -> Surface {
  // A larger planet keeps more water, and far from the star even a small one is made of ice.
  kept = if radius <= 100 { (radius - 45) * 70 / 55 } else { 20 + radius / 2 }
  water = percent(max(kept, (190 - kelvin) * 100 / 70))

  // The poles freeze long before the tropics do, and the seas shrink as they near the boil.
  ice = share(water, percent((295 - kelvin) * 100 / 55))
  liquid = if pressure == 0 { 0 } else { percent((boiling_point(pressure) - kelvin) * 2) }
  sea = share(water - ice, liquid)
  Surface { pressure, ice, sea, land: 100 - ice - sea }
}

// Clouds rise from open water, and need air to hold them up.
fn cloud_over(surface: Surface) -> Percent {
  share(10 + surface.sea * 2 / 3, percent(surface.pressure * 4))
}

fn percent(number: Int) -> Percent { number.clamp(0, 100) }

fn share(whole: Percent, part: Percent) -> Percent { whole * part / 100 }

pub table WorldKind | label: Str {
  lava              | "Lava world"
  rock              | "Airless rock"
  greenhouse        | "Greenhouse world"
  desert            | "Desert world"
  temperate         | "World of land and sea"
  ocean             | "Ocean world"
  tundra            | "Tundra world"
  frozen            | "Frozen world"
  hot_giant         | "Hot giant"
  gas_giant         | "Gas giant"
  ice_giant         | "Ice giant"
}

pub fn Climate.kind(self, radius: Radius) -> WorldKind {
  ground = @surface else {
    if @kelvin >= 600 { return :hot_giant }
    return if radius < 600 and @kelvin < 200 { :ice_giant } else { :gas_giant }
  }

  if @kelvin >= rock_melts_at and @cloud < 50 { return :lava }
  if ground.sea == 0 and @cloud >= 50 { return :greenhouse }
  if ground.sea == 0 and ground.ice >= 40 { return :frozen }
  if ground.pressure == 0 { return :rock }
  if ground.ice >= 25 { return :tundra }
  if ground.sea < 15 { :desert } else if ground.land < 10 { :ocean } else { :temperate }
}
