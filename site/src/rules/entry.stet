// A logbook entry keeps only an address and a person's own words. The rest is worked out again.
import json { Json }
import unicode
import ./address { Address, Orbit, Place }
import ./galaxy { Galaxy }
import ./planet { Planet, planets_of, site_at }
import ./star { Star, star_at }
import ./wonder { Wonder, wonders_of }

pub const longest_name = 40

// An old entry's name may be invisible, though `read_name` accepts no such name.
pub type Name = Text where 1 <= it.char_count() <= longest_name

pub type Verdict = good(Name) | empty | too_long

// The rule for a name that's typed or comes in a link, and for a wish's title.
pub fn judge_name(typed: Str) -> Verdict {
  trimmed = unicode.trim(typed)
  if trimmed == "" { return :empty }
  name = Name.of(trimmed) else return :too_long
  if is_invisible(typed) { :empty } else { :good(name) }
}

pub fn read_name(typed: Str) -> Name? {
  if judge_name(typed) is :good(name) { name } else { none }
}

fn is_invisible(text: Str) -> Bool {
  text.chars.all(char => {
    is_control = char is '\u{0}'..='\u{1f}' | '\u{7f}'..='\u{9f}'
    is_control or char.is_space() or unicode.is_default_ignorable(char)
  })
}

pub data Entry { seed: Text, star: Address, orbit: Orbit, name: Name, note: Text, named_at: Moment }
pub Entry is Json

pub fn Entry.place(self) -> Place { Place { star: @star, orbit: @orbit } }

pub data World { seed: Text, place: Place }

pub fn Entry.world(self) -> World { World { seed: @seed, place: @place() } }

pub fn Entry.shown_name(self) -> Text {
  if is_invisible(@name) { @place().text() } else { @name }
}

pub data Discovery { entry: Entry, star: Star, planet: Planet, wonders: List<Wonder> }

// The entries that are about one galaxy's planets, newest first.
pub fn discoveries_in(galaxy: Galaxy, entries: [Entry]) -> List<Discovery> {
  claim every found in result {
    entries.has(found.entry)
      and found.entry.seed == galaxy.seed
      and found.star.is_in(galaxy)
      and found.star.address == found.entry.star
      and identical(planets_of(found.star).get(found.entry.orbit), some(found.planet))
  }

  // No world that has been named is left out.
  claim every entry in entries {
    if entry.seed == galaxy.seed
        and star_at(galaxy, entry.star) is some(sun)
        and entry.orbit < planets_of(sun).size {
      any found in result { found.entry == entry }
    }
  }

  entries
    .filter(entry => entry.seed == galaxy.seed)
    .sorted_by(entry => -entry.named_at.ms())
    .filter_map(entry => {
      site = try site_at(galaxy, entry.place())
      (star, planet) = (site.star, try site.planet)
      Discovery { entry, star, planet, wonders: wonders_of(star.nature().kind, planet) }
    })
}

expect read_name("\u{a0} Haven ") == "Haven" and read_name(" \u{3000}") is none
expect read_name("é".repeat(40)) is not none and read_name("e".repeat(41)) is none
expect judge_name(" ") == :empty and judge_name("\u{200b}".repeat(40)) == :empty
expect judge_name("🌊".repeat(41)) == :too_long and judge_name("\u{200b}".repeat(41)) == :too_long
