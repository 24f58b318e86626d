// Keeps this tab's ships in step with those that are saved.
import widgets/toasts
import ../rules/address { Address }
import ../rules/galaxy { Galaxy }
import ../rules/star { Star }
import ../rules/voyage { Fleet }
import ./saved_ships { SavedShip }
import ./target

// The ships of the galaxies that this tab has been to, even if they couldn't be saved.
pub var fleet = Fleet()

var has_failed = false

task follow_saves {
  restart on target.seed, saved_ships.revision

  catch_up(saved_ships.read(target.seed))
}

// Returns false if the jump is refused, as when another tab has moved the ship.
pub fn jump(galaxy: Galaxy, from: Address, to: Address) -> Bool {
  claim never uses Storage.set except [saved_ships.replace]

  saved = saved_ships.read(galaxy.seed)
  catch_up(saved)
  if not @fleet.jump(galaxy, from, to) { return false }
  save_over(saved)
  true
}

pub fn begin_voyage(galaxy: Galaxy, start: Star) {
  claim never uses Storage.set except [saved_ships.replace]

  saved = saved_ships.read(galaxy.seed)
  catch_up(saved)
  @fleet.begin_voyage(galaxy, start)
  save_over(saved)
}

fn catch_up(saved: SavedShip) {
  if saved.voyage is some(voyage) { @fleet.take_in(saved.seed, voyage) }
}

fn save_over(earlier: SavedShip) {
  voyage = @fleet.kept_for(earlier.seed) else panic("a ship that has been changed is kept")
  if not saved_ships.replace(earlier, voyage) { return warn_once() }
  @fleet.take_in(earlier.seed, voyage)
  @has_failed = false
}

// Each jump of a flight is saved, so there's no second warning until a save has worked.
fn warn_once() {
  if @has_failed { return }
  @has_failed = true
  toasts.show("Your changes couldn't be saved on this device.", kind: :error, duration: 0s)
}
