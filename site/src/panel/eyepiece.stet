// Tells of whatever the telescope is pointed at.
import ../state/desk
import ../state/ship
import ../state/target
import ../state/telescope
import ./census { Census }
import ./planet_card { PlanetCard }
import ./star_card { StarCard }

pub view Eyepiece() {
  if target.is_missing {
    <p class="alert warning" role="alert">"There's nothing at that address in this galaxy."</p>
  }
  if target.star is some(star) and not telescope.is_counting {
    if target.planet is some(planet) {
      <PlanetCard key={planet.key} star={star} planet={planet}/>
    } else {
      <StarCard star={star} planets={target.planets}/>
    }
  } else {
    <Census region={telescope.region}/>
    if telescope.region.square.depth == 0 { <Welcome/> }
  }
}

view Welcome() {
  fn go_to_ship() {
    telescope.look_around(ship.star)
    desk.turn_to(:rumors)
  }

  <p>
    "Every point of light is a star that you can visit. Somewhere among them your ship is waiting, "
    "and there's talk of strange worlds that nobody has named."
  </p>
  <button class="primary" on.click={go_to_ship()}>"Go to your ship"</button>
}
