// The way out of this browser for the logbook.
import browser
import icons { Icon }
import ../rules/backup { write_backup }
import ../state/logbook

pub view Backups() {
  <p class="muted">"Unless you save a copy, your logbook lives only in this browser."</p>
  <div class="row">
    <button class="small" disabled={not logbook.is_complete} on.click={save_copy()}>
      <Icon name={icons.download}/>
      "Save a copy"
    </button>
  </div>
}

fn save_copy() {
  entries = logbook.entries.values().sorted_by(entry => (entry.seed[..], entry.named_at))
  Files.download(File([write_backup(entries)], "quiet-stars-logbook.json"))
}
