// The star count of the region in the middle of the map, and of its quarters.
import ../map/camera { Shot }
import ../rules/address { Place, sector_name }
import ../rules/galaxy { Region }
import ../rules/square { light_years }
import ../rules/star { numbered }
import ../state/choosing
import ../state/desk
import ../state/ship
import ../state/target
import ../state/telescope
import ./wording { counted }

const corner_names = ["Northwest", "Northeast", "Southwest", "Southeast"]

pub view Census(region: Region) {
  live square = region.square
  live across = light_years(@square.side()).to_int_clamped().with_commas()

  <hgroup>
    <p class="eyebrow">
      if @square.depth == 0 {
        "The whole galaxy"
      } else if @square.is_sector() {
        "Sector {sector_name(@square)} · {@across} light years across"
      } else {
        "A region {@across} light years across"
      }
    </p>
    <h2>{counted(region.star_count, "star")}</h2>
  </hgroup>
  if @square.depth == 0 { <Welcome/> }
  if not @square.is_sector() {
    <div class="quarters">
      for corner, quarter in target.galaxy.quarters(region) key corner {
        <button class="plain tile" on.click={look_into(quarter)}>
          <small>{corner_names[corner]}</small>
          <span class="count">{quarter.star_count.with_commas()}</span>
        </button>
      }
    </div>
    <p class="muted">
      "The quarters add up exactly, all the way down. Scroll, pinch or click to look closer."
    </p>
  } else if region.star_count > 0 {
    <p class="muted">"Click any star on the map, or one of the sector's brightest."</p>
    <div class="tiles">
      for number in 1..=min(region.star_count, 6) {
        star = numbered(region, number)
        <button class="plain tile" on.click={telescope.visit(Place { star: star.address })}>
          {star.name()}
          <small>{star.nature().kind.label}</small>
        </button>
      }
    </div>
  }
}

// A chosen star is let go, or its card would take the place of the counts on the way down.
fn look_into(region: Region) {
  choosing.pick(none)
  telescope.glide_to(Shot.framing(region.square))
}

view Welcome() {
  fn go_to_ship() {
    telescope.look_around(ship.star)
    desk.turn_to(:rumors)
  }

  <p>
    "Every point on this map is a star that you can visit. Your ship is waiting among them, "
    "and there's talk of strange worlds that nobody has named."
  </p>
  <button class="primary" on.click={go_to_ship()}>"Go to your ship"</button>
}
