// What has come of the wish that's being sought.
import browser
import icons { Icon }
import ../rules/offer { Findings, Offer, most_offers, most_systems }
import ../state/desk
import ../state/ship
import ../state/telescope
import ../state/wishes
import ./portrait { Portrait }
import ./wording { counted, trip }

pub view Offers() {
  // The form may fill the desk, so each new state is scrolled to.
  <div
    class="offers"
    key={wishes.findings is none}
    on.mount={element.scroll_into_view(block: :nearest)}
  >
    if wishes.findings is some(found) {
      <div class="title">
        <p class="muted" role="status">{report(found)}</p>
        if not found.offers.is_empty() {
          <button
            class="ghost icon"
            aria-label="Show on the map"
            data-tip="Show on the map"
            on.click={telescope.look_over_leads()}
          >
            <Icon name={icons.map}/>
          </button>
        }
      </div>
      <ul class="tiles">
        for index, offer in found.offers key offer.planet.place {
          <OfferTile number={index + 1} offer={offer}/>
        }
      </ul>
    } else if ship.flight is not none {
      <p class="muted" role="status">"Your wish will be sought when the ship is still."</p>
    } else {
      <p class="row muted" role="status"><span class="spinner"></span>"Asking the stars…"</p>
    }
  </div>
}

fn report(found: Findings) -> Text {
  asked = "Asked {counted(found.systems, "system")}, out to {counted(found.jumps, "jump")}."
  if found.offers.size == most_offers { return asked }
  why = if found.systems >= most_systems { "reached its limit" } else { "ran out of stars" }
  haul = if found.offers.is_empty() { "no such world" } else { counted(found.offers.size, "world") }
  "{asked} The search {why}, and found {haul}."
}

pub view OfferTile(number: Int, offer: Offer) {
  live address = offer.planet.place.text()

  <li
    class="tile"
    on.pointerenter={desk.consider(@address)}
    on.pointerleave={desk.consider(none)}
    on.focusin={desk.consider(@address)}
    on.focusout={desk.consider(none)}
  >
    <span class="numeral">"{number}"</span>
    <Portrait planet={offer.planet}/>
    <span class="lines">
      <strong>{@address}</strong>
      <small>{offer.planet.kind().label}</small>
      <small>{trip(offer.route)}</small>
    </span>
    <button
      class="small"
      aria-label="Chase: {@address}"
      on.click={ship.fly(offer.route, offer.planet.place)}
    >
      "Chase"
    </button>
  </li>
}
