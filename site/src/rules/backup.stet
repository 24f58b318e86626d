// A copy of the logbook, as a file. README.md gives its form, which people's old copies rely on.
import json { Json }
import time
import unicode
import ./address { Place }
import ./entry { Entry, Name }
import ./galaxy { Galaxy }
import ./planet { planets_of }
import ./seed { read_seed }
import ./star { star_at }

const format_name = "A Billion Quiet Stars logbook 1"

data Backup is Json { format: Text, entries: List<Written> }

// An entry as the file has it. Any text will do here, so that a refusal can say what's wrong.
data Written is Json {
  seed: Text = "",
  address: Text = "",
  name: Text = "",
  note: Text = "",
  named_at: Text = "",
}

pub type Flaw = no_such_planet | empty_name | long_name | no_moment

// Entries are numbered from 1.
pub data BadEntry { number: Int, seed: Text, address: Text, flaw: Flaw }

pub type Refusal = not_a_logbook | cut_short | malformed(reason: Text) | bad_entry(BadEntry)

pub fn write_backup(entries: [Entry]) -> Text {
  json.pretty(json.encode(Backup { format: format_name, entries: entries.map(write_entry) }))
}

fn write_entry(entry: Entry) -> Written {
  Written {
    seed: entry.seed,
    address: entry.place().text(),
    name: entry.name,
    note: entry.note,
    named_at: "{entry.named_at}",
  }
}

// Gives all of a file's entries, in its order, or none of them.
pub fn read_backup(file: [u8]) -> List<Entry> fails Refusal {
  backup = json.decode_strict<Backup>(file) catch error {
    if not file.contains(json.quote(format_name)) { fail :not_a_logbook }
    fail if error.cause == :not_json { Refusal.cut_short } else { Refusal.malformed("{error}") }
  }

  if backup.format != format_name { fail :not_a_logbook }
  planets = planets_among(backup.entries)
  var entries = List<Entry>()
  for index, written in backup.entries {
    (seed, address) = (written.seed, written.address)
    entry = read_entry(written, planets.has((seed, address))) catch flaw {
      fail :bad_entry(BadEntry { number: index + 1, seed, address, flaw })
    }

    entries.push(entry)
  }

  entries
}

fn read_entry(written: Written, has_planet: Bool) -> Entry fails Flaw {
  if not has_planet { fail :no_such_planet }
  place = Place.read(written.address) else fail :no_such_planet
  orbit = place.orbit else fail :no_such_planet

  // Other invisible names could once be saved, so they have to come back.
  if unicode.trim(written.name) == "" { fail :empty_name }
  name = Name.of(written.name) else fail :long_name
  named_at = time.parse(written.named_at) else fail :no_moment
  Entry { seed: written.seed, star: place.star, orbit, name, note: written.note, named_at }
}

// The seeds and addresses that lead to planets. A galaxy is slow to make, so each is made once.
fn planets_among(entries: [Written]) -> Set<(Text, Text)> {
  var planets = Set<(Text, Text)>()
  for seed in Set.of(entries.map(entry => entry.seed)) {
    if read_seed(seed) != seed { continue }  // No link could open that galaxy.
    galaxy = Galaxy(seed)
    for entry in entries {
      if entry.seed == seed and is_planet(galaxy, entry.address) {
        planets.add((seed, entry.address))
      }
    }
  }

  planets
}

fn is_planet(galaxy: Galaxy, address: Str) -> Bool {
  place = Place.read(address) else return false
  star = star_at(galaxy, place.star) else return false
  place.orbit is some(orbit) and orbit < planets_of(star).size
}
