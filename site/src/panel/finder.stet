// A dialog for going straight to an address, or to another galaxy.
import router
import unicode
import widgets/dialog { Dialog }
import ../rules/address { Place }
import ../rules/galaxy { Galaxy }
import ../rules/planet { planets_of }
import ../rules/seed { read_seed }
import ../rules/star { star_at }
import ../state/ship
import ../state/target
import ../state/telescope
import ./wording { counted }

pub view Finder(on.close) {
  var address = ""
  var seed: Text = target.seed
  var problem: Text? = none

  fn go() {
    (chosen_seed, place) = (read_seed(@seed), Place.read(unicode.trim(@address)))
    @problem = if @address.is_blank() { none } else { problem_with(Galaxy(chosen_seed), place) }
    if @problem is not none { return }
    on.close()
    if chosen_seed != target.seed {
      router.push(target.link_to(chosen_seed, place))
    } else if place is some(known) {
      telescope.visit(known)
    } else {
      telescope.zoom(0.0)
    }
  }

  <Dialog aria-label="Find a place" on.close={on.close()}>
    <h2>"Find a place"</h2>
    <form on.submit={go()} on.input={@problem = none}>
      <label>
        "Address"
        <input
          aria-label="Address"
          autofocus
          autocomplete="off"
          placeholder={ship.star.name()}
          value={edit @address}
        />
        <small>"Add a letter for a planet, or leave this empty to see the whole galaxy."</small>
      </label>
      <label>
        "Seed"
        <input aria-label="Seed" autocomplete="off" autocapitalize="off" value={edit @seed}/>
        <small>"Any word grows a galaxy of its own, which is the same for everyone."</small>
      </label>
      if @problem is some(problem) { <p class="alert warning" role="alert">{problem}</p> }
      <footer>
        <button type="button" on.click={on.close()}>"Cancel"</button>
        <button class="primary">"Look there"</button>
      </footer>
    </form>
  </Dialog>
}

fn problem_with(galaxy: Galaxy, typed: Place?) -> Text? {
  place = typed else return "An address is two words and a number, such as Raba Baba 37."
  star = star_at(galaxy, place.star)
    else return "That sector has {counted(galaxy.region(place.star.sector()).star_count, "star")}."

  count = planets_of(star).size
  if place.orbit is some(orbit) and orbit >= count {
    return "That star has {counted(count, "planet")}."
  }

  none
}
