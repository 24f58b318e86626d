// How ships are saved. A window hears of another's saves a little late, so if ships shared a key,
// it could put back an old place of a ship that it isn't flying. Each has a key of its own, which
// a slot can't do, since the galaxy changes while the page is open.
import browser
import json
import storage
import widgets/toasts
import ../rules/voyage { Fleet, Voyage, ship_key }
import ./target

// The ships of the galaxies that this tab has been to, even if they couldn't be saved.
pub var fleet = Fleet()

// What was saved for each seed when this tab last looked.
var seen = Map<Text, Voyage>()

var has_failed = false

// Earlier versions saved every ship here. It's only read, for a ship that hasn't moved since.
live old_fleet = storage.slot("fleet", Fleet())

live other_tabs = storage.watch(ship_key(""), on.outside_change: _ = catch_up(target.seed))

task find_ship {
  restart on target.seed, @old_fleet.value

  _ = catch_up(target.seed)
}

// Changes the newest that's known of a seed's ship, and saves it if `make_change` gives true.
pub fn change(seed: Str, make_change: pure fn(edit Fleet) -> Bool uses nothing) -> Bool {
  claim never uses Storage.set except [save, can_read]

  earlier = catch_up(seed)
  if not make_change(edit @fleet) { return false }
  voyage = @fleet.kept_for(seed) else panic("a ship that has been changed is kept")
  is_saved = can_read(ship_key(seed)) and save(seed, earlier, voyage)
  if is_saved {
    @seen[seed] = voyage
  } else if not @has_failed {
    toasts.show("Your changes couldn't be saved on this device.", kind: :error, duration: 0s)
  }

  @has_failed = not is_saved
  true
}

// Stet's Storage takes a read that's refused for a key that's missing, so this asks the browser.
fn can_read(key: Str) -> Bool {
  _ = (window.local_storage.get_item(key)) catch _ { return false }
  true
}

// Earlier text that can't be understood is set aside first, so that it isn't lost.
fn save(seed: Str, earlier: Text?, voyage: Voyage) -> Bool {
  claim before Storage.set_if_unchanged(_, written, _, _) { written == ship_key(seed) }
  claim before Storage.set(_, written, _) { written == "unread {ship_key(seed)}" }

  key = ship_key(seed)
  is_damaged = earlier is some(text) and json.try_decode<Voyage>(text) is none
  if is_damaged and not Storage.set(:local, "unread {key}", earlier) { return false }
  Storage.set_if_unchanged(:local, key, earlier, json.encode(voyage))
}

// Takes in what has been saved since this tab last looked, and gives the text under the ship's key.
fn catch_up(seed: Str) -> Text? {
  text = Storage.get(:local, ship_key(seed))
  @old_fleet.read_again()
  saved = if text is some(own) {
    json.try_decode<Voyage>(own)
  } else {
    @old_fleet.value.kept_for(seed)
  }

  if saved is some(voyage) and saved != @seen.get(seed) {
    @seen[seed] = voyage
    @fleet.keep(seed, voyage)
  }

  text
}
