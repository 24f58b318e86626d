// A dialog for going straight to an address, to a world that has been named, or to another galaxy.
import router
import widgets/combobox
import widgets/dialog { Dialog }
import ../rules/address { Place }
import ../rules/entry { Discovery }
import ../rules/galaxy { Galaxy }
import ../rules/lookup { Miss, look_up, worlds_called }
import ../rules/seed { read_seed }
import ../state/logbook
import ../state/ship
import ../state/target
import ../state/telescope
import ./portrait { Portrait }
import ./wording { counted }

const most_listed = 8
const example = "An address is two words and a number, such as Raba Baba 37."

pub view Finder(on.close) {
  var typed = ""
  var seed: Text = target.seed
  var miss: Miss? = none

  live chosen_seed = read_seed(@seed)
  live named = logbook.discoveries_for(@chosen_seed)
  live found = worlds_called(@typed, @named)
  live listed: List<Discovery> = @found[..min(@found.size, most_listed)]

  // No row is active until an arrow is pressed, so Enter alone means Look there.
  live list = combobox.choices(@listed, on.pick: open(value.entry.place()))

  // Another tab's change may have settled what was wrong.
  task forget_miss {
    restart on @found

    @miss = none
  }

  fn go() {
    open(look_up(Galaxy(@chosen_seed), @typed, @named) catch miss {
      @miss = miss
      return Window.focus("sought")
    })
  }

  fn open(place: Place?) {
    on.close()
    look_at(@chosen_seed, place)
  }

  <Dialog class="finder" aria-label="Find a place" on.close={on.close()}>
    <h2>"Find a place"</h2>
    <form on.submit={go()} on.input={@miss = none}>
      <label>
        "Address or name"
        <input
          id="sought"
          role="combobox"
          aria-label="Address or name"
          aria-autocomplete="list"
          aria-expanded={not @listed.is_empty()}
          aria-controls={@list.id}
          aria-activedescendant={@list.active_id}
          autofocus
          autocomplete="off"
          placeholder={ship.star.name()}
          value={edit @typed}
          on.input={@list.start_over()}
          on.keydown={press(@list, event)}
          on.blur={@list.close()}
        />
        <small>
          "Type a name from your logbook, or an address, with a letter for a planet. "
          "Leave this empty to see the whole galaxy."
        </small>
      </label>
      if @miss is some(miss) {
        <p class="alert warning" role="alert">{explain(miss, logbook.reading == :done)}</p>
      }
      if not @listed.is_empty() {
        <Worlds list={@list} unlisted={@found.size - @listed.size}/>
      }
      <label>
        "Seed"
        <input aria-label="Seed" autocomplete="off" autocapitalize="off" value={edit @seed}/>
        <small>"Any word grows a galaxy of its own, which is the same for everyone."</small>
      </label>
      <footer>
        <button type="button" on.click={on.close()}>"Cancel"</button>
        <button class="primary">"Look there"</button>
      </footer>
    </form>
  </Dialog>
}

fn look_at(seed: Str, place: Place?) {
  // Finding moves no ship and changes no logbook entry, and the browser's storage has both.
  claim never uses Storage

  if seed != target.seed {
    router.push(target.link_to(seed, place))
  } else if place is some(known) {
    telescope.visit(known)
  } else {
    telescope.zoom(0.0)
  }
}

// Stet's own Listbox would cover the Seed field and the buttons, and close when they're used.
view Worlds(list: combobox.choices<Discovery>, unlisted: Int) {
  <div class="worlds">
    // This comes first, since a phone may not show the end of the list.
    if unlisted > 0 {
      <p class="muted" role="status">
        "These {most_listed} worlds fit, and {unlisted.with_commas()} more."
      </p>
    }
    <ul
      id={list.id}
      role="listbox"
      tabindex="0"
      aria-label="Worlds in your logbook"
      aria-activedescendant={list.active_id}
      on.keydown={press(list, event)}
      on.blur={list.close()}
    >
      for index, world in list.listed key world.entry.world() {
        <li
          id={list.option_id(index)}
          class="tile"
          role="option"
          aria-selected={list.active == index}
          on.click={list.pick(index)}
        >
          <Portrait planet={world.planet}/>
          <strong>{world.entry.shown_name()}</strong>
          <small>{world.entry.place().text()}</small>
        </li>
      }
    </ul>
  </div>
}

// The list never closes, so Escape is left for the dialog.
fn press(list: combobox.choices<Discovery>, key: KeyEvent) {
  if key.key != "Escape" { _ = list.press(key) }
}

fn explain(miss: Miss, is_logbook_read: Bool) -> Text {
  match miss {
    :several_fit => "Several worlds fit. Choose one from the list."
    :no_such_name if is_logbook_read => "No world in that galaxy has that name. {example}"
    :no_such_name => "This browser hasn't read your logbook yet. {example}"
    :too_few_stars(count) => "That sector has {counted(count, "star")}."
    :too_few_planets(count) => "That star has {counted(count, "planet")}."
  }
}
