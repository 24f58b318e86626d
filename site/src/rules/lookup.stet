// What the finder makes of the text in its first field: an address, or a name from the logbook.
import text_search
import unicode
import ./address { Place }
import ./entry { Discovery }
import ./galaxy { Galaxy }
import ./planet { planets_of }
import ./star { star_at }

// Capitals, accents and spaces at either end don't matter.
fn folded(text: Str) -> Text { unicode.trim(text_search.fold(text)) }

// The worlds whose names contain what's typed, in the order of the finder's list.
pub fn worlds_called(typed: Str, named: [Discovery]) -> List<Discovery> {
  wanted = folded(typed)
  if wanted == "" { return [] }
  named
    .filter(world => folded(world.entry.name).contains(wanted))
    .map(world => Ranked { rank: rank_of(world, wanted), world })
    .sorted_by(ranked => ranked.rank)
    .map(ranked => ranked.world)
}

// A rank is too slow to work out again at each comparison.
data Ranked { rank: (Bool, Int, Text), world: Discovery }

fn rank_of(world: Discovery, wanted: Str) -> (Bool, Int, Text) {
  entry = world.entry
  (folded(entry.name) != wanted, -entry.named_at.micros(), entry.place().text())
}

// Why the text leads nowhere.
pub type Miss = several_fit | no_such_name | too_few_stars(Int) | too_few_planets(Int)

// Where Look there goes, with none for the whole galaxy. `named` has that galaxy's named worlds.
pub fn look_up(galaxy: Galaxy, typed: Str, named: [Discovery]) -> Place? {
  if unicode.trim(typed) == "" { return none }

  // An address always leads to the same system, so no name may take its place.
  address = Place.read(unicode.trim(typed))
  miss = if address is some(place) {
    miss_at(galaxy, place) else return place
  } else {
    Miss.no_such_name
  }

  listed = worlds_called(typed, named)
  whole = listed.filter(world => folded(world.entry.name) == folded(typed))
  match if whole.is_empty() { listed } else { whole } {
    [] => fail miss
    [only] => only.entry.place()
    else => fail Miss.several_fit
  }
}

fn miss_at(galaxy: Galaxy, place: Place) -> Miss? {
  star = star_at(galaxy, place.star)
    else return :too_few_stars(galaxy.region(place.star.sector()).star_count)

  count = planets_of(star).size
  if place.orbit is some(orbit) and orbit >= count { :too_few_planets(count) } else { none }
}
