import browser
import icons { Icon }
import widgets/toasts
import ../rules/address { Place }
import ../state/logbook
import ../state/target

pub view ShareButton(place: Place) {
  <button
    class="ghost icon"
    aria-label="Copy link"
    data-tip="Copy link"
    on.click={await copy_link(place)}
  >
    <Icon name={icons.link}/>
  </button>
}

fn copy_link(place: Place) {
  query: Href = if logbook.entry_for(place) is some(entry) {
    "?galaxy={target.seed}&at={place.slug()}&name={entry.name}"
  } else {
    target.link_to(target.seed, place)
  }

  if await Clipboard.write("{window.location.origin}{window.location.pathname}{query}") {
    toasts.show("A link to {place.text()} has been copied.", kind: :success)
  } else {
    toasts.show("This browser wouldn't copy the link. It's in your address bar too.", kind: :error)
  }
}
