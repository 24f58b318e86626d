// Each wonder's words are set beside worlds that only just earn them, or only just miss.
import ./address { Address, Place }
import ./climate { Climate, Surface }

// The defaults make a cold, dry world that's no wonder. Ground that isn't ice or sea is land.
data World {
  sun: StarKind = :red_dwarf,
  radius: Int = 100,
  kelvin: Int = 250,
  ice: Int = 0,
  sea: Int = 0,
  cloud: Int = 0,
  moons: Int = 0,
  is_locked: Bool = false,
  has_rings: Bool = false,
}

fn World.wonders(self) -> List<Wonder> {
  ground = Surface { pressure: 100, ice: @ice, sea: @sea, land: 100 - @ice - @sea }
  surface: Surface? = if @radius < 220 { ground } else { none }
  wonders_of(@sun, Planet {
    place: Place { star: Address { column: 0, row: 0, number: 1 }, orbit: 0 },
    orbit: 0,
    key: 0,
    distance: 1_000,
    radius: @radius,
    year_days: 365.0,
    is_locked: @is_locked,
    has_rings: @has_rings,
    moons: @moons,
    climate: Climate { starlight: 1_000, kelvin: @kelvin, cloud: @cloud, surface },
  })
}

fn expect_wonder(wonder: Wonder, words: Str, hits: [World], misses: [World]) {
  expect wonder.hearsay == words
  for world in hits { expect world.wonders() == [wonder] }
  for world in misses { expect not world.wonders().has(wonder) }
}

fn under_other_suns(world: World) -> List<World> {
  StarKind.all.filter(sun => sun != world.sun).map(sun => World { ..world, sun })
}

test "a world ocean has neither land nor ice" {
  expect_wonder(
    :world_ocean,
    "A pilot circled it for a week, and found nowhere to land.",
    hits: [World { sea: 100 }],
    misses: [World { sea: 99 }, World { sea: 99, ice: 1 }, World { radius: 1_000 }],
  )
}

test "an eyeball is locked and mostly ice, and its eye is mostly sea" {
  eye = World { is_locked: true, ice: 70, sea: 21 }
  expect_wonder(
    :eyeball,
    "One round sea stares at its sun, out of a face of ice.",
    hits: [eye, World { ..eye, ice: 97, sea: 3 }],
    misses: [
      World { ..eye, is_locked: false },
      World { ..eye, ice: 69, sea: 31 },
      World { ..eye, sea: 20 },
      World { ..eye, ice: 98, sea: 2 },
    ],
  )
}

test "an ember is a giant that's red hot" {
  ember = World { radius: 220, kelvin: 1_200 }
  expect_wonder(
    :ember,
    "A giant so near its star that its night side glows.",
    hits: [ember],
    misses: [World { ..ember, radius: 219 }, World { ..ember, kelvin: 1_199 }],
  )
}

test "a court has more than fifty-five moons" {
  expect_wonder(
    :court_of_moons,
    "Someone counted fifty-five moons, and then lost count.",
    hits: [World { radius: 1_200, moons: 56 }],
    misses: [World { radius: 1_200, moons: 55 }],
  )
}

test "a last oasis is warm, and has a little water" {
  oasis = World { kelvin: 295, sea: 1 }
  expect_wonder(
    :last_oasis,
    "The seas have all but boiled away. A few lakes are holding out.",
    hits: [oasis, World { ..oasis, sea: 10 }],
    misses: [World { ..oasis, sea: 0 }, World { ..oasis, sea: 11 }, World { ..oasis, kelvin: 294 }],
  )
}

test "a pearl is large, all ice and ringed" {
  pearl = World { radius: 101, ice: 100, has_rings: true }
  expect_wonder(
    :pearl,
    "Larger than the Earth, white from pole to pole, and wearing a ring.",
    hits: [pearl],
    misses: [
      World { ..pearl, radius: 100 },
      World { ..pearl, ice: 99 },
      World { ..pearl, has_rings: false },
    ],
  )
}

test "a ringed garden has both sea and land, and isn't too hot to lie on" {
  garden = World { kelvin: 320, sea: 15, has_rings: true }
  expect_wonder(
    :ringed_garden,
    "There's a beach where you can lie and look up at the rings.",
    hits: [garden, World { ..garden, sea: 90 }, World { ..garden, ice: 24 }],
    misses: [
      World { ..garden, kelvin: 321 },
      World { ..garden, sea: 14 },
      World { ..garden, sea: 91 },
      World { ..garden, ice: 25 },
      World { ..garden, has_rings: false },
    ],
  )
}

test "a survivor has wide seas under a white dwarf" {
  survivor = World { sun: :white_dwarf, sea: 30 }
  expect_wonder(
    :survivor,
    "Its star died long ago, and still the waves come in.",
    hits: [survivor],
    misses: under_other_suns(survivor) + [World { ..survivor, sea: 29 }],
  )
}

test "a late spring has wide seas under a red giant" {
  spring = World { sun: :red_giant, sea: 30 }
  expect_wonder(
    :late_spring,
    "Its sun swelled up red, and the old ice turned to sea.",
    hits: [spring],
    misses: under_other_suns(spring) + [World { ..spring, sea: 29 }],
  )
}

test "a second Earth is like ours in its sun, seas, warmth and size" {
  earth = World { sun: :yellow_sun, sea: 60, kelvin: 288 }
  expect_wonder(
    :second_earth,
    "A yellow sun, mild seas, and a weight that feels like home.",
    hits: [World { ..earth, radius: 90, kelvin: 282 }, World { ..earth, radius: 110, kelvin: 296 }],
    misses: under_other_suns(earth) + [
      World { ..earth, radius: 89 },
      World { ..earth, radius: 111 },
      World { ..earth, kelvin: 281 },
      World { ..earth, kelvin: 297 },
      World { ..earth, sea: 14 },
      World { ..earth, sea: 91 },
    ],
  )
}

test "a crowned forge is molten and ringed, and its lava can be seen" {
  forge = World { kelvin: 1_000, cloud: 49, has_rings: true }
  expect_wonder(:crowned_forge, "Rivers of lava, under a ring of cinders.", hits: [forge], misses: [
    World { ..forge, kelvin: 999 },
    World { ..forge, cloud: 50 },
    World { ..forge, radius: 220 },
    World { ..forge, has_rings: false },
  ])
}

test "a lighthouse keeper is frozen, and circles a pulsar" {
  keeper = World { sun: :pulsar, ice: 40 }
  expect_wonder(
    :lighthouse,
    "A frozen world keeps watch beside a pulsar.",
    hits: [keeper],
    misses: under_other_suns(keeper)
      + [World { ..keeper, ice: 39 }, World { ..keeper, sea: 1 }, World { ..keeper, radius: 400 }],
  )
}
