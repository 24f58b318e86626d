// The wishes that have been saved, under their titles. They serve every galaxy.
import json { Json }
import locale
import storage
import widgets/dialog
import widgets/toasts
import ../rules/entry { Name }
import ../rules/wish { Wish }
import ../rules/wish_code { read_code, write_code }

data Record { code: Text }
Record is Json

live records = storage.records<Record>("wishes")

pub data SavedWish { key title: Text, wish: Wish }

// Whether the browser refused the latest read. Any title may then have a wish that isn't here.
pub live is_refused = @records.is_unavailable

pub live all = listed(@records.all)

fn listed(records: Map<Text, Record>) -> List<SavedWish> {
  var saved = List<SavedWish>()
  for title, record in records {
    if read_code(record.code) is some(wish) { saved.push(SavedWish { title, wish }) }
  }

  locale.sort_by(edit saved, it => it.title)
  saved
}

fn is_taken(title: Str) -> Bool { @records.all.has(title) or @records.unreadable.has(title) }

// Returns false if the saved wishes couldn't be read, or if the title is taken and the person would
// rather keep the wish that has it.
pub fn save(title: Name, wish: Wish) -> Bool {
  await until not @records.is_loading
  if not @is_refused and is_taken(title) {
    detail = "You already have a wish with that title."
    if not await dialog.confirm("Replace “{title}”?", detail, accept: "Replace") { return false }
  }

  if @is_refused { return false }
  @records.set(title, Record { code: write_code(wish) })
  true
}

pub action remove(saved: SavedWish) {
  overlap if running

  @records.remove(saved.title)
  is_undone = await toasts.show_with_button("The wish “{saved.title}” has been removed.", "Undo")
  if not is_undone { return }

  // The title may have been given to another wish meanwhile.
  await until not @is_refused
  if not is_taken(saved.title) {
    @records.set(saved.title, Record { code: write_code(saved.wish) })
  }
}
