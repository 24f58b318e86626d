// The kinds of rare world that rumors tell of.
import ./planet { Planet }
import ./star { StarKind }

pub table Wonder | title: Str            | hearsay: Str {
  world_ocean    | "A world ocean"       | "A pilot circled it for a week, and found nowhere to land."
  eyeball        | "An eyeball world"    | "One round sea stares at its sun, out of a face of ice."
  ember          | "An ember giant"      | "A giant so near its star that its night side glows."
  court_of_moons | "A court of moons"    | "Someone counted fifty-five moons, and then lost count."
  last_oasis     | "A last oasis"        | "The seas have all but boiled away. A few lakes are holding out."
  pearl          | "A ringed pearl"      | "Larger than the Earth, white from pole to pole, and wearing a ring."
  ringed_garden  | "A ringed garden"     | "There's a beach where you can lie and look up at the rings."
  survivor       | "A survivor"          | "Its star died long ago, and still the waves come in."
  late_spring    | "A late spring"       | "Its sun swelled up red, and the old ice turned to sea."
  second_earth   | "A second Earth"      | "A yellow sun, mild seas, and a weight that feels like home."
  crowned_forge  | "A crowned forge"     | "Rivers of lava, under a ring of cinders."
  lighthouse     | "A lighthouse keeper" | "A frozen world keeps watch beside a pulsar."
}

pub fn Wonder.fits(self, sun: StarKind, planet: Planet) -> Bool {
  claim if result { @is_true_of(sun, planet) }

  (ground, kind, kelvin) = (planet.ground(), planet.kind(), planet.climate.kelvin)
  match self {
    :world_ocean => ground.sea == 100
    :eyeball => planet.is_locked and ground.ice >= 70 and ground.sea >= 3 + 2 * ground.land
    :ember => kind == :hot_giant and kelvin >= 1_200
    :court_of_moons => planet.moons > 55
    :last_oasis => 1 <= ground.sea <= 10 and kelvin >= 295
    :pearl => ground.ice == 100 and planet.has_rings and planet.radius > 100
    :ringed_garden => kind == :temperate and planet.has_rings and kelvin <= 320
    :survivor => sun == :white_dwarf and ground.sea >= 30
    :late_spring => sun == :red_giant and ground.sea >= 30
    :second_earth => sun == :yellow_sun
      and kind == :temperate
      and 90 <= planet.radius <= 110
      and 282 <= kelvin <= 296
    :crowned_forge => kind == :lava and planet.has_rings
    :lighthouse => sun == :pulsar and kind == :frozen
  }
}

// What each rumor's words promise, in the figures that a visitor finds on the planet's card. It
// calls none of the helpers that `fits` does, so that a slip in one of those can't change both.
spec fn Wonder.is_true_of(self, sun: StarKind, planet: Planet) -> Bool {
  celsius = planet.climate.kelvin - 273
  ground = planet.climate.surface
    else return (self == :ember and celsius >= 900)
      or (self == :court_of_moons and planet.moons > 55)

  has_beaches = ground.sea >= 10 and ground.land >= 10 and ground.pressure != 0
  match self {
    :world_ocean => ground.sea == 100
    :eyeball => planet.is_locked and ground.ice > 50 and ground.sea > ground.land
    :ember => false
    :court_of_moons => planet.moons > 55
    :last_oasis => 0 < ground.sea <= 10 and celsius > 20
    :pearl => planet.radius > 100 and ground.ice == 100 and planet.has_rings
    :ringed_garden => has_beaches and celsius < 50 and planet.has_rings
    :survivor => sun == :white_dwarf and ground.sea > 10
    :late_spring => sun == :red_giant and ground.sea > 10
    :second_earth =>
      sun == :yellow_sun and has_beaches and 5 <= celsius <= 25 and 90 <= planet.radius <= 110
    :crowned_forge => celsius >= 700 and planet.has_rings
    :lighthouse => sun == :pulsar and ground.sea == 0 and ground.ice >= 40
  }
}

pub fn wonders_of(sun: StarKind, planet: Planet) -> List<Wonder> {
  claim every wonder: Wonder { result.has(wonder) == wonder.fits(sun, planet) }

  Wonder.all.filter(wonder => wonder.fits(sun, planet))
}
