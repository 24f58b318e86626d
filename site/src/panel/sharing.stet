import browser
import icons { Icon }
import widgets/toasts
import ../rules/address { Place }
import ../rules/wish { Wish }
import ../rules/wish_code { write_code }
import ../state/logbook
import ../state/target

// A test's browser never refuses to copy, so the clipboard is behind a port.
pub port Copier {
  write(text: Str) within forever -> copied | refused
}

pub data BrowserCopier {}

pub BrowserCopier is Copier {
  fn write(self, text: Str) -> Copier.write {
    if await Clipboard.write(text) { :copied } else { :refused }
  }
}

pub view ShareButton(place: Place) {
  <button
    class="ghost icon"
    aria-label="Copy link"
    data-tip="Copy link"
    on.click={await copy_link(place)}
  >
    <Icon name={icons.link}/>
  </button>
}

fn copy_link(place: Place) {
  query: Href = if logbook.entry_for(place) is some(entry) {
    "?galaxy={target.seed}&at={place.slug()}&name={entry.name}"
  } else {
    target.link_to(target.seed, place)
  }

  await copy_address(query, place.text())
}

pub fn copy_wish_link(wish: Wish) {
  await copy_address("{target.link_to(target.seed, none)}&wish={write_code(wish)}", "this wish")
}

fn copy_address(query: Str, subject: Str) {
  link = "{window.location.origin}{window.location.pathname}{query}"
  if await Copier.write(link) is :copied {
    toasts.show("A link to {subject} has been copied.", kind: :success)
  } else {
    toasts.show(
      "This browser wouldn't copy the link, so here it is: {link}",
      kind: :error,
      duration: 0s,
    )
  }
}
