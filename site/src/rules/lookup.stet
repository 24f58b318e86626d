// What the finder makes of the text in its first field: an address, or a name from the logbook.
import text_search
import unicode
import ./address { Place }
import ./entry { Discovery }
import ./galaxy { Galaxy }
import ./planet { planets_of, site_at }
import ./star { star_at }

// Capitals, accents and spaces at either end don't matter.
fn folded(text: Str) -> Text { unicode.trim(text_search.fold(text)) }

// The worlds whose names contain what's typed, in the order of the finder's list.
pub fn worlds_called(typed: Str, named: [Discovery]) -> List<Discovery> {
  claim is_permutation(result, named.filter(world => bears(world, typed)))
  claim every later in 0..result.size {
    every earlier in 0..later { not comes_before(result[later], result[earlier], typed) }
  }

  wanted = folded(typed)
  if wanted == "" { return [] }
  named
    .filter(world => folded(world.entry.name).contains(wanted))
    .map(world => Ranked { rank: rank_of(world, wanted), world })
    .sorted_by(ranked => ranked.rank)
    .map(ranked => ranked.world)
}

// A rank is too slow to work out again at each comparison.
data Ranked { rank: (Bool, Int, Text), world: Discovery }

fn rank_of(world: Discovery, wanted: Str) -> (Bool, Int, Text) {
  entry = world.entry
  (folded(entry.name) != wanted, -entry.named_at.micros(), entry.place().text())
}

// Why the text leads nowhere.
pub type Miss = several_fit | no_such_name | too_few_stars(Int) | too_few_planets(Int)

// Where Look there goes, with none for the whole galaxy. `named` has that galaxy's named worlds.
pub fn look_up(galaxy: Galaxy, typed: Str, named: [Discovery]) -> Place? {
  spec is_empty = unicode.trim(typed) == ""
  spec real = real_address(galaxy, typed)
  spec fitting = named.filter(world => bears(world, typed))
  spec exact = fitting.filter(world => bears_whole(world, typed))
  claim (succeeds and result is none) == is_empty

  // Whatever has been named, an address leads to its own star or planet.
  claim if not is_empty and real is not none { succeeds and result == real }

  // Anything else leads only to a world that bears it.
  claim if succeeds and not is_empty and real is none {
    any world in named { bears(world, typed) and result == world.entry.place() }
  }

  // It takes the one whole name, or the one that fits at all, and never picks among equals.
  claim if not is_empty and real is none { succeeds == (exact.size == 1 or fitting.size == 1) }

  claim if succeeds and not is_empty and real is none and exact.size == 1 {
    result == exact[0].entry.place()
  }

  if unicode.trim(typed) == "" { return none }

  // An address always leads to the same system, so no name may take its place.
  address = Place.read(unicode.trim(typed))
  miss = if address is some(place) {
    miss_at(galaxy, place) else return place
  } else {
    Miss.no_such_name
  }

  listed = worlds_called(typed, named)
  whole = listed.filter(world => folded(world.entry.name) == folded(typed))
  proof permutation_filter(listed, fitting, world => bears_whole(world, typed))
  prove is_permutation(whole, exact)
  match if whole.is_empty() { listed } else { whole } {
    [] => fail miss
    [only] => only.entry.place()
    else => fail Miss.several_fit
  }
}

fn miss_at(galaxy: Galaxy, place: Place) -> Miss? {
  site =
    site_at(galaxy, place) else return :too_few_stars(galaxy.region(place.star.sector()).star_count)

  lacks_planet = place.orbit is not none and site.planet is none
  if lacks_planet { :too_few_planets(site.planets.size) } else { none }
}

// Whether what's typed is the world's name, or a part of it.
spec fn bears(world: Discovery, typed: Str) -> Bool {
  folded(typed) != "" and folded(world.entry.name).contains(folded(typed))
}

spec fn bears_whole(world: Discovery, typed: Str) -> Bool {
  folded(world.entry.name) == folded(typed)
}

spec fn comes_before(one: Discovery, other: Discovery, typed: Str) -> Bool {
  if bears_whole(one, typed) != bears_whole(other, typed) { return bears_whole(one, typed) }
  if one.entry.named_at != other.entry.named_at { return one.entry.named_at > other.entry.named_at }
  one.entry.place().text() < other.entry.place().text()
}

// The place that the text is the address of, if the galaxy has a star or a planet there.
spec fn real_address(galaxy: Galaxy, typed: Str) -> Place? {
  place = try Place.read(unicode.trim(typed))
  star = try star_at(galaxy, place.star)
  if place.orbit is some(orbit) and planets_of(star).get(orbit) is none { none } else { place }
}
