// Restoring a copy of the logbook, which goes on even if the desk turns to another page.
import browser
import worker
import ../rules/backup { Refusal, read_backup }
import ../rules/entry { Entry }
import ../rules/shelf { Sorting }
import ./logbook

pub type Outcome = restored(Sorting) | refused(Refusal) | not_read | not_stored

// How the latest restore ended.
pub var outcome: Outcome? = none

pub action restore(file: File) {
  queue if running

  @outcome = none
  @outcome = await take_in(file)
}

fn take_in(file: File) -> Outcome {
  bytes = await Files.read_bytes(file) else return :not_read

  // Reading grows each of the file's galaxies, so it's done on another core if there's a worker.
  match await worker.run(() => reading_of(bytes)) else reading_of(bytes) {
    :refused(refusal) => :refused(refusal)
    :accepted(entries) => :restored(await logbook.add_missing(entries) else return :not_stored)
  }
}

type Reading = accepted(List<Entry>) | refused(Refusal)

fn reading_of(file: [u8]) -> Reading {
  :accepted(read_backup(file) catch refusal { return :refused(refusal) })
}
