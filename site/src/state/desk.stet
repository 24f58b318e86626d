// Which page of the desk is open, and what the rumor desk has heard.
import ../rules/address { Place }
import ../rules/route { Route }
import ../rules/rumor { Rumor, gather_rumors }
import ./logbook
import ./ship
import ./target
import ./wishes

pub table DeskPage | label: Str {
  telescope        | "Telescope"
  rumors           | "Rumors"
  wishes           | "Wishes"
  logbook          | "Logbook"
}

pub var page = DeskPage.telescope

// A row of the open page's list, as the map marks it. No two in a list have the same title.
pub data Lead { title: Text, route: Route }

// The title of the lead that the pointer or the focus is on.
pub var considered: Text? = none

pub live named = logbook.discoveries.map(discovery => discovery.planet.place)

// The desk searches only while it's open and the ship is still. Wonders that are new come first.
pub live rumors: List<Rumor> = if @page == :rumors and ship.flight is none {
  gather_rumors(target.galaxy, ship.star.address, @named)
    .sorted_by(rumor => logbook.wonders_found.has(rumor.wonder))
} else {
  []
}

pub live leads: List<Lead> = if @page == :wishes and wishes.findings is some(found) {
  found.offers.map(offer => Lead { title: offer.planet.place.text(), route: offer.route })
} else {
  @rumors.map(rumor => Lead { title: rumor.wonder.title, route: rumor.route })
}

var is_leaving_planet = false

task show_what_was_chosen {
  restart on target.seed, target.star, target.planet

  if target.wish_code is none and not @is_leaving_planet { @page = :telescope }
  @is_leaving_planet = false
}

// Zooming out lets go of the planet. That leaves its star chosen, but nobody has asked for its
// card. With `is_step`, the Back button returns to the planet.
pub fn leave_planet(is_step: Bool = false) {
  planet = target.planet else return
  star = Place { star: planet.place.star }
  @is_leaving_planet = true
  if is_step { target.step_to(star) } else { target.choose(star) }
}

pub fn turn_to(page: DeskPage) {
  @page = page
  @considered = none
}

pub fn consider(title: Text?) { @considered = title }
