// The stars of a sector. Each is worked out from its address, and from nothing else.
import ./address { Address, StarNumber }
import ./curves { blend }
import ./dice { Dice, fraction_of, mix }
import ./galaxy { Galaxy, Light, Region, counts_add_up, somewhere_in }
import ./square { Corner, Point, Square, sector_depth, whole_galaxy }

part headcount

pub table StarKind | label: Str {
  pulsar           | "Pulsar"
  white_dwarf      | "White dwarf"
  red_dwarf        | "Red dwarf"
  orange_dwarf     | "Orange dwarf"
  yellow_sun       | "Yellow sun"
  white_star       | "White star"
  red_giant        | "Red giant"
  blue_giant       | "Blue giant"
}

// Only this file can make a Star, so each one is really in a galaxy.
pub type Star { pub readonly address: Address, pub readonly light: Light }
  claim @address.sector().has(@light.position)

// It's none if the sector doesn't have that many stars.
pub fn star_at(galaxy: Galaxy, address: Address) -> Star? {
  claim (result is none) == (address.number > galaxy.region(address.sector()).star_count)
  claim if result is some(star) { star.address == address }

  sector = galaxy.region(address.sector())
  if address.number > sector.star_count { return none }
  numbered(sector, address.number)
}

pub fn stars_in(sector: Region) -> List<Star> {
  require sector.square.is_sector()
  claim result.size == sector.star_count
  claim every index, star in result { identical(star, numbered(sector, index + 1)) }

  List.filled_by(sector.star_count, index => numbered(sector, index + 1))
}

// Another galaxy may have a star at the same address, but it's a different one.
pub spec fn Star.is_in(self, galaxy: Galaxy) -> Bool {
  identical(star_at(galaxy, @address), some(self))
}

// Each star that a sector lists is the very one that its address leads to.
pub proof fn addresses_lead_to_their_stars(galaxy: Galaxy, sector: Square) {
  require sector.is_sector()
  claim every star in stars_in(galaxy.region(sector)) {
    star.is_in(galaxy) and star.address.sector() == sector
  }
}

pub fn numbered(sector: Region, number: StarNumber) -> Star {
  require sector.square.is_sector() and number <= sector.star_count

  address = Address { column: sector.square.column, row: sector.square.row, number }
  if number == 1 { return Star { address, light: sector.beacon } }
  var dice = Dice(mix(mix(sector.key, 6), u32(number)))
  position = somewhere_in(sector.square, edit dice)
  rarity = F64(sector.star_count) / (F64(number) - dice.between(0.0, 1.0))
  Star { address, light: Light { position, rarity } }
}

pub fn Star.position(self) -> Point { @light.position }
pub fn Star.name(self) -> Text { @address.text() }
pub fn Star.key(self) -> u32 { key_at(@light.position) }
pub fn Star.nature(self) -> Nature { nature_of(@light) }

// Mass and luminosity are in Suns.
pub data Nature { kind: StarKind, mass: F64, luminosity: F64, kelvin: F64 }

pub fn nature_of(light: Light) -> Nature {
  key = key_at(light.position)
  luck = fraction_of(key)
  size = dwarf_mass(light.rarity)
  kind = kind_of(size, is_old: key % 3 == 0, has_collapsed: key % 20 == 0)
  (mass, kelvin) = match kind {
    :pulsar => (1.4, 600_000.0)
    :white_dwarf => (0.6, blend(7_000.0, 16_000.0, luck))
    :red_giant => (size.sqrt(), blend(3_200.0, 4_200.0, luck))
    else => (size, 1_000.0 + 4_772.0 * size.sqrt())
  }

  Nature { kind, mass, luminosity: size * size * size * size, kelvin }
}

fn key_at(position: Point) -> u32 { mix(mix(0, u32.wrap(position.x)), u32.wrap(position.y)) }

fn kind_of(mass: F64, is_old: Bool, has_collapsed: Bool) -> StarKind {
  if mass < 0.17 {
    return if has_collapsed { :pulsar } else { :white_dwarf }
  }

  if mass < 0.55 { return :red_dwarf }
  if mass < 0.85 { return :orange_dwarf }
  if mass < 1.2 { return :yellow_sun }
  if mass > 1.8 and is_old { return :red_giant }
  if mass < 3.5 { :white_star } else { :blue_giant }
}

// Pairs of a rarity and a mass. This galaxy has more sunlike stars than ours does.
const masses = [
  (1.0, 0.15), (2.0, 0.55), (4.0, 0.85), (10.0, 1.2), (25.0, 1.8), (200.0, 3.5), (1e4, 9.0),
  (1e6, 18.0),
]

// The mass of an ordinary star that's this bright.
fn dwarf_mass(rarity: F64) -> F64 {
  for index in 1..masses.size {
    (low, high) = (masses[index - 1], masses[index])
    if rarity < high.0 {
      return blend(low.1, high.1, (rarity - low.0) / (high.0 - low.0))
    }
  }

  masses[masses.size - 1].1
}
