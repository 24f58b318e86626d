// A copy of the logbook, as a file. README.md gives its form, which people's old copies rely on.
import json { Json }
import time
import unicode
import ./address { Place }
import ./entry { Entry, Name }
import ./galaxy { Galaxy }
import ./planet { planets_of, site_at }
import ./seed { read_seed }
import ./star { star_at }

const format_name = "A Billion Quiet Stars logbook 1"

data Backup is Json { format: Text, entries: List<Written> }

// An entry as the file has it. Any text will do here, so that a refusal can say what's wrong.
data Written is Json {
  seed: Text = "",
  address: Text = "",
  name: Text = "",
  // It has no default, so that a misspelled field can't lose a note unnoticed.
  note: Text,
  named_at: Text = "",
}

pub type Flaw = no_such_planet | empty_name | long_name | no_moment

// Entries are numbered from 1.
pub data BadEntry { number: Int, seed: Text, address: Text, flaw: Flaw }

pub type Refusal = not_a_logbook | cut_short | malformed(reason: Text) | bad_entry(BadEntry)

pub fn write_backup(entries: [Entry]) -> Text {
  claim is_copy_of(result, entries)

  json.pretty(json.encode(backup_of(entries)))
}

fn backup_of(entries: [Entry]) -> Backup {
  Backup { format: format_name, entries: entries.map(write_entry) }
}

fn write_entry(entry: Entry) -> Written {
  Written {
    seed: entry.seed,
    address: entry.place().text(),
    name: entry.name,
    note: entry.note,
    named_at: "{entry.named_at}",
  }
}

// Gives all of a file's entries, in its order, or none of them.
pub fn read_backup(file: [u8]) -> List<Entry> fails Refusal {
  // A file is never taken in part, and its words are never altered.
  claim if succeeds {
    json.decode<Backup>(file) returns backup
      and result.size == backup.entries.size
      and every index, entry in result { backup.entries[index].stands_for(entry) }
  }

  claim succeeds
    == (json.decode<Backup>(file) returns backup
      and backup.format == format_name
      and every written in backup.entries { written.is_good() })

  // What `write_backup` wrote gives back exactly the entries that were saved.
  claim every saved: List<Entry> {
    if is_copy_of(file, saved) and every entry in saved { can_be_written(entry) } {
      succeeds
        and result.size == saved.size
        and every index, entry in result { entry == saved[index] }
    }
  }

  backup = json.decode<Backup>(file) catch error {
    if not file.contains(json.quote(format_name)) { fail :not_a_logbook }
    fail if error.cause == :not_json { Refusal.cut_short } else { Refusal.malformed("{error}") }
  }

  if backup.format != format_name { fail :not_a_logbook }
  planets = planets_among(backup.entries)
  var entries = List<Entry>()
  for index, written in backup.entries {
    invariant every earlier in backup.entries[..index] { earlier.is_good() }

    (seed, address) = (written.seed, written.address)
    entry = read_entry(written, planets.has((seed, address))) catch flaw {
      fail :bad_entry(BadEntry { number: index + 1, seed, address, flaw })
    }

    entries.push(entry)
  }

  entries
}

spec fn is_copy_of(file: [u8], entries: [Entry]) -> Bool {
  is_utf8(json.unmarked(file)) and json.means(json.unmarked(file), backup_of(entries))
}

// That every address and moment reads back by itself is only tested.
spec fn can_be_written(entry: Entry) -> Bool {
  write_entry(entry).is_good() and write_entry(entry).stands_for(entry)
}

spec fn Written.is_good(self) -> Bool {
  leads_to_planet(@seed, @address)
    and unicode.trim(@name) != ""
    and 1 <= @name.char_count() <= 40
    and time.parse(@named_at) is not none
}

spec fn leads_to_planet(seed: Str, address: Str) -> Bool {
  read_seed(seed) == seed
    and Place.read(address) is some(place)
    and star_at(Galaxy(seed), place.star) is some(sun)
    and place.orbit is some(orbit)
    and planets_of(sun).get(orbit) is not none
}

spec fn Written.stands_for(self, entry: Entry) -> Bool {
  @seed == entry.seed
    and Place.read(@address) == entry.place()
    and @name == entry.name
    and @note == entry.note
    and time.parse(@named_at) == entry.named_at
}

fn read_entry(written: Written, has_planet: Bool) -> Entry fails Flaw {
  if not has_planet { fail :no_such_planet }
  place = Place.read(written.address) else fail :no_such_planet
  orbit = place.orbit else fail :no_such_planet

  // Other invisible names could once be saved, so they have to come back.
  if unicode.trim(written.name) == "" { fail :empty_name }
  name = Name.of(written.name) else fail :long_name
  named_at = time.parse(written.named_at) else fail :no_moment
  Entry { seed: written.seed, star: place.star, orbit, name, note: written.note, named_at }
}

// The seeds and addresses that lead to planets. A galaxy is slow to make, so each is made once.
fn planets_among(entries: [Written]) -> Set<(Text, Text)> {
  claim every entry in entries {
    result.has((entry.seed, entry.address)) == leads_to_planet(entry.seed, entry.address)
  }

  var planets = Set<(Text, Text)>()
  seeds = Set.of(entries.map(entry => entry.seed))
  for seed in seeds {
    invariant every found in planets { leads_to_planet(found.0, found.1) }
    invariant every entry in entries {
      if not _rest.has(entry.seed) and leads_to_planet(entry.seed, entry.address) {
        planets.has((entry.seed, entry.address))
      }
    }

    if read_seed(seed) != seed { continue }  // No link could open that galaxy.
    galaxy = Galaxy(seed)
    spec before = planets
    for done, entry in entries {
      invariant every found in planets { leads_to_planet(found.0, found.1) }
      invariant every found in before { planets.has(found) }
      invariant every other in entries[..done] {
        if other.seed == seed and leads_to_planet(seed, other.address) {
          planets.has((seed, other.address))
        }
      }

      if entry.seed == seed and is_planet(galaxy, entry.address) {
        planets.add((seed, entry.address))
      }
    }
  }

  planets
}

fn is_planet(galaxy: Galaxy, address: Str) -> Bool {
  place = Place.read(address) else return false
  site_at(galaxy, place)?.planet is not none
}
