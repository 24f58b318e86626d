// A copy of the logbook, as a file. README.md gives its form, which people's old copies rely on.
import json { Json }
import ./entry { Entry }

const format_name = "A Billion Quiet Stars logbook 1"

data Backup is Json { format: Text, entries: List<Written> }

// An entry as the file has it.
data Written is Json { seed: Text, address: Text, name: Text, note: Text, named_at: Text }

pub fn write_backup(entries: [Entry]) -> Text {
  json.pretty(json.encode(Backup { format: format_name, entries: entries.map(write_entry) }))
}

fn write_entry(entry: Entry) -> Written {
  Written {
    seed: entry.seed,
    address: entry.place().text(),
    name: entry.name,
    note: entry.note,
    named_at: "{entry.named_at}",
  }
}
