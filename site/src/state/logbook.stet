import page
import storage
import widgets/toasts
import ../rules/address { Place }
import ../rules/entry { Discovery, Entry, Name, World, discoveries_in }
import ../rules/galaxy { Galaxy }
import ../rules/planet { Planet }
import ../rules/shelf { Sorting, entries_in, has_key_for, key_for, restored_key, sort_out }
import ./target

live records = storage.records<Entry>("logbook")

// Whether this tab knows what's saved. Unless it's `done`, there may be an entry that isn't here,
// which mustn't be denied or replaced.
pub type Reading =
  | under_way
  | refused  // The browser refused the latest read.
  | damaged  // One world's entry can't be understood. It's never said of the whole logbook.
  | done

pub live reading: Reading = if @records.is_loading {
  :under_way
} else if @records.is_unavailable {
  :refused
} else {
  :done
}

pub fn reading_of(world: World) -> Reading {
  if @reading == :done and has_key_for(@records.unreadable, world) { :damaged } else { @reading }
}

pub live entries = entries_in(@records.all)
pub live discoveries = discoveries_in(target.galaxy, @entries.values())
pub live named_places = @discoveries.map(discovery => discovery.planet.place)
pub live wonders_found = Set.of(@discoveries.flat_map(discovery => discovery.wonders))

// The other galaxies that have named worlds.
pub live other_seeds = Set.of(@entries.values().map(entry => entry.seed))
  .keys()
  .filter(seed => seed != target.seed)
  .sorted()

// The named worlds of any galaxy. Growing one is slow, so that's done only if it has some.
pub fn discoveries_for(seed: Str) -> List<Discovery> {
  if seed == target.seed { return @discoveries }
  if @other_seeds.has(seed) { discoveries_in(Galaxy(seed), @entries.values()) } else { [] }
}

pub fn entry_for(place: Place) -> Entry? { @entries.get(target.world_at(place)) }

pub fn name_of(place: Place) -> Text? { entry_for(place)?.shown_name() }

fn store(entry: Entry) {
  world = entry.world()
  if reading_of(world) != :done { panic("only an entry that has been read can be replaced") }
  @records.set(key_for(world), entry)
}

// A world that's renamed keeps its date.
pub fn write(planet: Planet, name: Name, note: Str) {
  named_at = entry_for(planet.place)?.named_at else Clock.now()
  (star, orbit) = (planet.place.star, planet.orbit)
  store(Entry { seed: target.seed, star, orbit, name, note, named_at })
}

pub action strike_out(entry: Entry) {
  overlap if running

  for key, record in @records.all {
    if record.world() == entry.world() { @records.remove(key) }
  }

  is_undone = await toasts.show_with_button("{entry.shown_name()} is out of your logbook.", "Undo")
  if not is_undone { return }

  // The world may have been given a new name meanwhile.
  await until reading_of(entry.world()) == :done
  if not @entries.has(entry.world()) { store(entry) }
}

// Adds the worlds that aren't named here. If the browser can't store them, it adds none of them
// and gives none.
pub fn add_missing(file: [Entry]) -> Sorting? {
  await until @reading != :under_way
  if @reading == :refused { return none }
  sorting = sort_out(file, @entries)
  if sorting.new.is_empty() { return sorting }

  batch = "{Clock.now().sort_key()} {page.uuid()}"
  for entry in sorting.new { @records.set(restored_key(batch, entry.world()), entry) }
  if await is_stored() { return sorting }
  for entry in sorting.new { @records.remove(restored_key(batch, entry.world())) }
  none
}

// Waits to learn whether the latest changes reach the disk.
fn is_stored() -> Bool {
  // A second failure in a row changes nothing that can be waited for.
  if @records.has_failed {
    _ = await race(() => await sleep(5s), () => { await until not @records.has_failed })
  }

  await until @records.is_saved or @records.has_failed
  @records.is_saved
}
