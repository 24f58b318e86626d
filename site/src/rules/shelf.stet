// The browser stores the logbook as records under keys, and when two tabs save under one key, the
// later wins. So a restore never saves under a world's own key, which another tab may have just
// used. It has keys of its own, which sort later, and a world's entry is its first record.
import ./entry { Entry, World, key_for }

pub type Records = Map<Text, Entry>

// `batch` is different for each restore, and is larger for a later one.
pub fn restored_key(batch: Str, entry: Entry) -> Text {
  "~{batch} {key_for(entry.seed, entry.place())}"
}

// Each world's entry.
pub fn entries_in(records: Records) -> Map<World, Entry> {
  var entries = Map<World, Entry>()
  for key in records.keys().sorted() {
    entry = records.get(key) else panic("it's one of the keys")
    if not entries.has(entry.world()) { entries[entry.world()] = entry }
  }

  entries
}

// A file's entries, by how they compare with the logbook's.
pub data Sorting { new: List<Entry> = [], same: List<Entry> = [], differing: List<Entry> = [] }

// Only the file's first entry for each world counts.
pub fn sort_out(file: [Entry], here: Map<World, Entry>) -> Sorting {
  var sorting = Sorting {}, seen = Set<World>()
  for entry in file {
    if seen.has(entry.world()) { continue }
    seen.add(entry.world())
    match here.get(entry.world()) {
      none => sorting.new.push(entry)
      some(kept) if kept.name == entry.name and kept.note == entry.note => sorting.same.push(entry)
      some(_) => sorting.differing.push(entry)
    }
  }

  sorting
}
