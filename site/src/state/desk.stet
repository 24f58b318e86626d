// Which page of the desk is open, and what the rumor desk has heard.
import ../rules/rumor { Rumor, gather_rumors }
import ../rules/wonder { Wonder }
import ./logbook
import ./ship
import ./target

pub table DeskPage | label: Str {
  telescope        | "Telescope"
  rumors           | "Rumors"
  logbook          | "Logbook"
}

pub var page = DeskPage.telescope

// The rumor that the pointer or the focus is on.
pub var considered: Wonder? = none

live named = logbook.discoveries.map(discovery => discovery.planet.place)

// The desk searches only while it's open and the ship is still. Wonders that are new come first.
pub live rumors: List<Rumor> = if @page == :rumors and ship.flight is none {
  gather_rumors(target.galaxy, ship.star.address, @named)
    .sorted_by(rumor => logbook.wonders_found.has(rumor.wonder))
} else {
  []
}

task show_what_was_chosen {
  restart on target.seed, target.star, target.planet

  @page = :telescope
}

pub fn turn_to(page: DeskPage) {
  @page = page
  @considered = none
}

pub fn consider(wonder: Wonder?) { @considered = wonder }
