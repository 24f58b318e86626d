// Tells of whatever the telescope is pointed at.
import ../state/target
import ../state/telescope
import ./census { Census }
import ./planet_card { PlanetCard }
import ./star_card { StarCard }

pub view Eyepiece() {
  if target.is_missing {
    <p class="alert warning" role="alert">"There's nothing at that address in this galaxy."</p>
  }
  if target.star is some(star) and not telescope.is_counting {
    if target.planet is some(planet) {
      <PlanetCard key={planet.key} star={star} planet={planet}/>
    } else {
      <StarCard star={star} planets={target.planets}/>
    }
  } else {
    <Census region={telescope.region}/>
  }
}
