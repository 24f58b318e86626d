// The browser stores the logbook as records under keys, and when two tabs save under one key, the
// later wins. So a restore never saves under a world's own key, which another tab may have just
// used. It has keys of its own, which sort later, and a world's entry is its first record.
import ./entry { Entry, World }

pub type Records = Map<Text, Entry>

// A world's own key, under which the form saves its entry.
pub fn key_for(world: World) -> Text { "{world.place.slug()} in {world.seed}" }

// `batch` is different for each restore, and is larger for a later one.
pub fn restored_key(batch: Str, world: World) -> Text { "~{batch} {key_for(world)}" }

// Whether one of these may be the world's own key, or one that a restore gave it.
pub fn has_key_for(keys: [Text], world: World) -> Bool {
  own_key = key_for(world)
  keys.any(key => key.ends_with(own_key))
}

// Each world's entry.
pub fn entries_in(records: Records) -> Map<World, Entry> {
  claim every _, record in records { result.has(record.world()) }
  claim every world, entry in result {
    entry.world() == world
      and any key, record in records { record == entry and comes_first(records, key, world) }
  }

  var entries = Map<World, Entry>(), keys = Map<World, Text>()
  for key, record in records {
    invariant every world: World { entries.has(world) == keys.has(world) }
    invariant every world, first in keys {
      records.get(first) == entries.get(world) and entries.get(world)?.world() == world
    }

    invariant every done, other in records {
      _rest.has(done) or (keys.get(other.world()) is some(first) and first <= done)
    }

    if keys.get(record.world()) is some(earlier) and earlier < key { continue }
    keys[record.world()] = key
    entries[record.world()] = record
  }

  entries
}

spec fn comes_first(records: Records, key: Str, world: World) -> Bool {
  every other, record in records { record.world() != world or key <= other }
}

// Records that are added under later keys change no entry and remove none.
pub proof fn later_records_change_nothing(before: Records, after: Records) {
  require every key, record in before { after.get(key) == record }
  require every key, _ in after {
    before.has(key) or every earlier, _ in before { earlier < key }
  }

  claim every world, entry in entries_in(before) { entries_in(after).get(world) == entry }
}

// A file's entries, by how they compare with the logbook's.
pub data Sorting { new: List<Entry> = [], same: List<Entry> = [], differing: List<Entry> = [] }

pub fn sort_out(file: [Entry], here: Map<World, Entry>) -> Sorting {
  claim every entry: Entry { result.places(entry, file, here) }

  var sorting = Sorting {}, seen = Set<World>()
  for done, entry in file {
    invariant every world: World {
      seen.has(world) == (first_for(file[..done], world) is not none)
    }

    if seen.has(entry.world()) { continue }
    seen.add(entry.world())
    match here.get(entry.world()) {
      none => sorting.new.push(entry)
      some(kept) if kept.name == entry.name and kept.note == entry.note => sorting.same.push(entry)
      some(_) => sorting.differing.push(entry)
    }
  }

  sorting
}

// Only the file's first entry for each world counts, and it's in just the list where it belongs.
spec fn Sorting.places(self, entry: Entry, file: [Entry], here: Map<World, Entry>) -> Bool {
  counts = first_for(file, entry.world()) == entry
  kept = here.get(entry.world())
  is_same = kept?.name == entry.name and kept?.note == entry.note
  @new.has(entry) == (counts and kept is none)
    and @same.has(entry) == (counts and is_same)
    and @differing.has(entry) == (counts and kept is not none and not is_same)
}

spec fn first_for(file: [Entry], world: World) -> Entry? {
  file.filter(entry => entry.world() == world).first()
}
