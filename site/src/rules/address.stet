// An address such as "Velo Mira 37" names a sector in four syllables, and then one of its stars.
// Each syllable picks one of 8 by 8 squares inside the last, so neighbors' names begin alike.
import json { Json }
import ./square { Square, sector_depth }

const consonants = "bcdfjlmnqrstvwxy"
const vowels = "aeio"

// As astronomers do, the planets are lettered from b, going outward.
const planet_letters = "bcdefghi"

pub type SectorIndex = Int where 0 <= it < 4096
pub type StarNumber = Int where 1 <= it <= 1_000_000_000
pub type Orbit = Int where 0 <= it < 8

// A sector's stars are numbered from its brightest.
pub data Address { column: SectorIndex, row: SectorIndex, number: StarNumber }
pub Address is Json

// A star, or one of its planets.
pub data Place { star: Address, orbit: Orbit? = none }

pub fn Address.sector(self) -> Square { Square { depth: sector_depth, column: @column, row: @row } }

pub fn Address.text(self) -> Text { "{sector_name(@sector())} {@number}" }

pub fn sector_name(sector: Square) -> Text {
  var name = ""
  for index, letter in spell(sector.column, sector.row) {
    if index == 4 { name.add(" ") }
    name.add(if index % 4 == 0 { "{Char(letter)}".upper_ascii() } else { "{Char(letter)}" })
  }

  name
}

pub fn planet_letter(orbit: Orbit) -> Str { planet_letters[orbit..orbit + 1] }

pub fn Place.text(self) -> Text {
  orbit = @orbit else return @star.text()
  "{@star.text()} {planet_letter(orbit)}"
}

// The form that goes in a link, such as "velo-mira-37-c".
pub fn Place.slug(self) -> Text { @text().lower_ascii().replace(" ", "-") }

// Reads an address, whatever its capitals, spaces and hyphens. There may be nothing at the place.
pub fn Place.read(text: Str) -> Place? {
  var letters = ""
  for char in text.chars {
    if not is_space_or_hyphen(char) { letters.push_char(char.lower_ascii()) }
  }

  typed = letters.bytes
  if typed.size <= 8 { return none }
  (column, row) = try read_sector(typed[..8])
  orbit = planet_letters.bytes.find(typed[typed.size - 1])
  digits = if orbit is none { typed[8..] } else { typed[8..typed.size - 1] }
  number = try StarNumber.of(try digits.parse_digits(10))
  Place { star: Address { column, row, number }, orbit }
}

fn is_space_or_hyphen(char: Char) -> Bool {
  char.is_space() or char is '-' | '\u{2010}'..='\u{2015}'
}

type Octal = Int where 0 <= it < 8

fn spell(column: SectorIndex, row: SectorIndex) -> [u8; 8] {
  (a, b) = syllable(column / 512, row / 512)
  (c, d) = syllable(column / 64 % 8, row / 64 % 8)
  (e, f) = syllable(column / 8 % 8, row / 8 % 8)
  (g, h) = syllable(column % 8, row % 8)
  [a, b, c, d, e, f, g, h]
}

fn read_sector(letters: [u8]) -> (SectorIndex, SectorIndex)? {
  [a, b, c, d, e, f, g, h] = letters else return none
  (first, second) = (try read_syllable(a, b), try read_syllable(c, d))
  (third, fourth) = (try read_syllable(e, f), try read_syllable(g, h))
  column = first.0 * 512 + second.0 * 64 + third.0 * 8 + fourth.0
  (column, first.1 * 512 + second.1 * 64 + third.1 * 8 + fourth.1)
}

fn syllable(column: Octal, row: Octal) -> (u8, u8) {
  claim read_syllable(result.0, result.1) == some((column, row))

  (consonants[2 * column + row / 4], vowels[row % 4])
}

fn read_syllable(consonant: u8, vowel: u8) -> (Octal, Octal)? {
  (high, low) = (try consonants.bytes.find(consonant), try vowels.bytes.find(vowel))
  (high / 2, high % 2 * 4 + low)
}

// A sector's name leads back to that sector, and so no two sectors share one.
pub proof fn sector_names_read_back(column: SectorIndex, row: SectorIndex) {
  claim read_sector(spell(column, row)) == some((column, row))
}
