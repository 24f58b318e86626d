// A planet's place in the logbook: a form to name it, or what has been written about it.
import calls
import drafts
import editing { Draft }
import form_state
import unicode
import ../rules/entry { Entry, judge_name, longest_name, read_name }
import ../rules/planet { Planet }
import ../rules/shelf { key_for }
import ../state/logbook
import ../state/target
import ./unread { LogbookNotice }

// Only a world that the ship is at can be named, but its entry can be changed from anywhere.
pub view Naming(planet: Planet, is_ship_here: Bool) {
  var is_editing = drafts.exists(draft_name(planet))
  live reading = logbook.reading_of(target.world_at(planet.place))

  if @reading != :done {
    <LogbookNotice reading={@reading} meanwhile="no name or note can be saved here"/>
  } else if logbook.entry_for(planet.place) is some(entry) {
    if @is_editing {
      <EntryForm planet={planet} entry={entry} on.done={@is_editing = false}/>
    } else {
      if entry.note != "" { <p class="note">{entry.note}</p> }
      <div class="row">
        <span class="status primary">"In your logbook"</span>
        <button class="small ghost end" on.click={@is_editing = true}>"Edit"</button>
        <button class="small ghost" on.click={logbook.strike_out(entry)}>"Remove"</button>
      </div>
    }
  } else if is_ship_here {
    <EntryForm planet={planet} entry={none} on.done={@is_editing = false}/>
  } else {
    <p class="muted">"Bring your ship here, and you can name this world."</p>
  }
}

// Each world keeps its own unsaved words.
fn draft_name(planet: Planet) -> Text { key_for(target.world_at(planet.place)) }

data Words { name: Text, note: Text }

view EntryForm(planet: Planet, entry: Entry?, on.done) {
  var draft = Draft.of(Words { name: entry?.shown_name() else "", note: entry?.note else "" })

  // The field has no maxlength, which would count most emoji twice, and cut a name short.
  live verdict = judge_name(@draft.name.text())

  // Taking an Edit makes the form ask before it saves over what another tab has written.
  fn save(change: calls.Edit<Words>) {
    words = form_state.typed(change)
    name = read_name(words.name) else panic("Save is disabled until there's a name")
    logbook.write(planet, name, unicode.trim(words.note))
  }

  <form
    edits={edit @draft}
    key={planet.key}
    on.submit={
      save(form)
      form.reset()
      on.done()
    }
  >
    <input
      aria-label="Name"
      placeholder="Name this world"
      autocomplete="off"
      autofocus={entry is not none}
      aria-invalid={if @verdict == :too_long { "true" }}
      value={edit @draft.name}
    />
    if @verdict == :too_long {
      <p class="alert warning" role="alert">
        "That name is too long. It can have up to {longest_name} characters."
      </p>
    }
    <input aria-label="Note" placeholder="Add a note, if you like" value={edit @draft.note}/>
    <drafts.Autosave name={draft_name(planet)}/>
    <div class="row">
      <button class="primary" disabled={@verdict is not :good(_)}>"Save to logbook"</button>
      if entry is not none {
        <button
          type="button"
          on.click={
            form.reset()
            on.done()
          }
        >
          "Cancel"
        </button>
      }
    </div>
  </form>
}
