// Saving a copy of the logbook, and restoring one.
import browser
import icons { Icon }
import uploads { FileButton }
import ../rules/backup { Flaw, Refusal, write_backup }
import ../rules/entry { Entry, longest_name }
import ../rules/shelf { Sorting }
import ../state/logbook
import ../state/restoring
import ./wording { counted }

pub view Backups() {
  <p class="muted">"Unless you save a copy, your logbook lives only in this browser."</p>
  <div class="row">
    <button class="small" disabled={logbook.reading != :done} on.click={save_copy()}>
      <Icon name={icons.download}/>
      "Save a copy"
    </button>
    <FileButton
      class="small"
      multiple={false}
      on.files={for file in value { restoring.restore(file) }}
    >
      <Icon name={icons.upload}/>
      "Restore a copy"
    </FileButton>
  </div>
  match restoring.outcome {
    none => if restoring.restore.running { <p class="muted" role="status">"Restoring…"</p> }
    some(:restored(sorting)) => <Report sorting={sorting}/>
    some(:refused(refusal)) => <Problem reason={explain(refusal)}/>
    some(:not_read) => <Problem reason="This browser couldn't read that file."/>
    some(:not_stored) => <Problem reason="This browser couldn't store the entries."/>
  }
}

view Report(sorting: Sorting) {
  <p class="alert success" role="status">
    "{counted(sorting.new.size, "world")} added, "
    "{sorting.same.size.with_commas()} already here with the same name and note, "
    "{sorting.differing.size.with_commas()} differed and kept."
  </p>
  if not sorting.differing.is_empty() { <Differences entries={sorting.differing}/> }
}

view Differences(entries: [Entry]) {
  var is_cut_off = false

  fn measure(list: HTMLElement) { @is_cut_off = list.scroll_height > list.client_height }

  // Some browsers show no scroll bar until it's used, so the page says it in words.
  <div class="differences">
    if @is_cut_off {
      <p>
        "Scroll this list to see "
        if entries.size == 1 {
          "the rest."
        } else {
          "all {entries.size.with_commas()} differences."
        }
      </p>
    }
    <ul
      tabindex="0"
      aria-label="What the file says instead"
      on.mount={ResizeObserver(_ => measure(element)).observe(element)}
    >
      for entry in entries key entry.world() row_height 48 {
        <li>
          "The file calls {entry.place().text()} in {entry.seed} “{entry.shown_name()}”, "
          if entry.note == "" { "with no note." } else { "with the note “{entry.note}”." }
        </li>
      }
    </ul>
  </div>
}

view Problem(reason: Str) {
  <p class="alert warning" role="alert">"Nothing was restored. {reason}"</p>
}

fn explain(refusal: Refusal) -> Text {
  match refusal {
    :not_a_logbook => "That file isn't a logbook."
    :cut_short => "That file is cut short or damaged."
    :malformed(reason) => "That file isn't in a logbook's form: {reason}."
    :bad_entry(bad) => {
      world = "“{bad.address}” in the galaxy “{bad.seed}”"
      "Entry {bad.number.with_commas()}, {world}, {describe(bad.flaw)}."
    }
  }
}

fn describe(flaw: Flaw) -> Text {
  match flaw {
    :no_such_planet => "leads to no planet"
    :empty_name => "has an empty name"
    :long_name => "has a name of over {longest_name} characters"
    :no_moment => "doesn't say when it was named"
  }
}

fn save_copy() {
  entries = logbook.entries.values().sorted_by(entry => (entry.seed[..], entry.named_at))
  Files.download(File([write_backup(entries)], "quiet-stars-logbook.json"))
}
