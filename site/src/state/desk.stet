// Which page of the desk is open, and what the rumor desk has heard.
import ../rules/route { Route }
import ../rules/rumor { Rumor, gather_rumors }
import ./logbook
import ./ship
import ./target
import ./wishes

pub table DeskPage | label: Str {
  telescope        | "Telescope"
  rumors           | "Rumors"
  wishes           | "Wishes"
  logbook          | "Logbook"
}

pub var page = DeskPage.telescope

// A row of the open page's list, as the map marks it. No two in a list have the same title.
pub data Lead { title: Text, route: Route }

// The title of the lead that the pointer or the focus is on.
pub var considered: Text? = none

// The desk searches only while it's open and the ship is still. Wonders that are new come first.
pub live rumors: List<Rumor> = if @page == :rumors and ship.flight is none {
  gather_rumors(target.galaxy, ship.star.address, logbook.named_places)
    .sorted_by(rumor => logbook.wonders_found.has(rumor.wonder))
} else {
  []
}

pub live leads: List<Lead> = if @page == :wishes and wishes.findings is some(found) {
  found.offers.map(offer => Lead { title: offer.planet.place.text(), route: offer.route })
} else {
  @rumors.map(rumor => Lead { title: rumor.wonder.title, route: rumor.route })
}

pub fn turn_to(page: DeskPage) {
  @page = page
  @considered = none
}

pub fn consider(title: Text?) { @considered = title }
