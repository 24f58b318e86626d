// How ships are saved. A window hears of another's saves a little late, so if ships shared a key,
// it could put back an old place of a ship that it isn't flying. Each has a key of its own, which
// a slot can't do, since the galaxy changes while the page is open.
import browser
import json { Json }
import storage
import ../rules/voyage { Voyage, ship_key, ship_key_prefix }

// Earlier versions saved every ship in this form, under one key. It's only read now.
data OldFleet { voyages: Map<Text, Voyage> = Map() }
OldFleet is Json

// This goes up whenever another tab may have saved a ship.
pub var revision = 0

live other_tabs = storage.watch(ship_key_prefix, on.outside_change: @revision += 1)
live old_fleet = storage.slot("fleet", OldFleet {}, on.outside_change: @revision += 1)

// What's saved for one galaxy's ship. `text` is what's under its key.
pub type SavedShip { pub readonly seed: Text, pub readonly voyage: Voyage?, text: Text? }

// The old fleet counts only for a ship that has nothing under its own key.
pub fn read(seed: Str) -> SavedShip {
  text = Storage.get(:local, ship_key(seed))
  voyage = if text is some(own) { json.try_decode<Voyage>(own) } else { old_voyage(seed) }
  SavedShip { seed, voyage, text }
}

fn old_voyage(seed: Str) -> Voyage? {
  @old_fleet.read_again()
  @old_fleet.value.voyages.get(seed)
}

// Saves a voyage in place of what was read. It returns false if the browser is full or refuses to
// read, or if that's no longer what's saved.
pub fn replace(earlier: SavedShip, voyage: Voyage) -> Bool {
  claim never uses Storage.set except [write, can_read]

  can_read(ship_key(earlier.seed)) and write(earlier, voyage)
}

// Stet's Storage takes a read that's refused for a key that's missing, so this asks the browser.
fn can_read(key: Str) -> Bool {
  _ = (window.local_storage.get_item(key)) catch _ { return false }
  true
}

// Earlier text that can't be understood is set aside first, so that it isn't lost.
fn write(earlier: SavedShip, voyage: Voyage) -> Bool {
  claim before Storage.set_if_unchanged(_, written, _, _) { written == ship_key(earlier.seed) }
  claim before Storage.set(_, written, _) { written == "unread {ship_key(earlier.seed)}" }

  key = ship_key(earlier.seed)
  is_damaged = earlier.text is not none and earlier.voyage is none
  if is_damaged and not Storage.set(:local, "unread {key}", earlier.text) { return false }
  Storage.set_if_unchanged(:local, key, earlier.text, json.encode(voyage))
}
