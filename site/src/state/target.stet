// The galaxy, star and planet that are chosen. They're kept in the page's address and nowhere else,
// so a link always shows what its sender saw.
import router
import ../rules/address { Place }
import ../rules/entry { World, read_name }
import ../rules/galaxy { Galaxy }
import ../rules/planet { Planet, Site, site_at }
import ../rules/seed { read_seed }
import ../rules/star { Star }

pub live seed = read_seed(router.query("galaxy") else "")
pub live galaxy = Galaxy(@seed)

live asked = router.query("at") else ""
live place = Place.read(@asked)
live site: Site? = if @place is some(place) { site_at(@galaxy, place) } else { none }

pub live star: Star? = @site?.star
pub live planets: List<Planet> = @site?.planets else []
pub live planet: Planet? = @site?.planet

// The address of the chosen planet, or else of the chosen star.
pub live chosen: Place? = @star.map(star => Place { star: star.address, orbit: @planet?.orbit })

// A shared link may carry the name that its sender gave the planet.
pub live senders_name = read_name(router.query("name") else "")

// Or it may carry a wish.
pub live wish_code = router.query("wish")

// Whether the address asks for a star or a planet that isn't there.
pub live is_missing = if @place?.orbit is none {
  @asked != "" and @star is none
} else {
  @planet is none
}

pub fn world_at(place: Place) -> World { World { seed: @seed, place } }

pub fn link_to(seed: Str, place: Place?) -> Href {
  if place is some(known) { "?galaxy={seed}&at={known.slug()}" } else { "?galaxy={seed}" }
}

// This and `step_to` only change the address. The rest of the page chooses through `choosing`.
pub fn replace_with(place: Place?) {
  if (place?.slug() else "") != @asked { router.replace(link_to(@seed, place)) }
}

// The same, but as a step that the Back button undoes.
pub fn step_to(place: Place) {
  if place.slug() != @asked { router.step(link_to(@seed, place)) }
}

// Once the form has another wish, Back or a reload mustn't bring the link's back over it.
pub fn drop_wish() {
  if @wish_code is not none { router.replace(link_to(@seed, @place)) }
}
