// The ways to change what's chosen, and which of them turn the desk to Telescope, where its card
// is. A visit always does, a pick or a link does if it changes the choice, and zooming out never.
import router
import ../rules/address { Place }
import ./desk
import ./target

// Asks for a place's card, as a step that Back undoes.
pub fn visit(place: Place) {
  target.step_to(place)
  desk.turn_to(:telescope)
}

// Chooses a place in passing, as on the map, or with none lets go of the star.
pub fn pick(place: Place?) {
  earlier = target.chosen
  target.replace_with(place)
  if target.chosen != earlier { desk.turn_to(:telescope) }
}

// Zooming out lets go of the planet. That leaves its star chosen, but nobody has asked for its
// card.
pub fn leave_planet() {
  if star_of_planet() is some(star) { target.replace_with(star) }
}

// The same, but as a step that Back undoes.
pub fn step_back_from_planet() {
  if star_of_planet() is some(star) { target.step_to(star) }
}

fn star_of_planet() -> Place? { Place { star: (try target.planet).place.star } }

// The page's own links all lead to other galaxies.
task follow_link {
  restart on target.seed

  show_linked_card()
}

task follow_back_and_forward {
  restart on target.chosen

  if router.arrival == :back_forward { show_linked_card() }
}

// A wish's link asks for the Wishes page, which `wishes` opens, so the card mustn't take its place.
fn show_linked_card() {
  if target.wish_code is none { desk.turn_to(:telescope) }
}
