// Says how the ship can get to a place, and sends it there.
import icons { Icon }
import widgets/dialog
import ../rules/address { Place }
import ../rules/navigator { plotting_light_years }
import ../rules/rounding { rounded }
import ../rules/route { jump_light_years }
import ../rules/star { Star }
import ../state/ship
import ./wording { trip }

pub view Helm(star: Star, goal: Place) {
  live distance = ship.star.position().light_years_to(star.position())

  if ship.flight is not none {
    <p class="status">"Your ship is under way."</p>
  } else if ship.is_at(star) {
    <p class="status success">"Your ship is here."</p>
  } else if ship.course is some(:plotted(route)) {
    <button class="primary" on.click={ship.fly(route, goal)}>
      <Icon name={icons.rocket}/>
      "Fly here: {trip(route)}"
    </button>
  } else {
    <p class="muted far">
      "Your ship is {rounded(@distance)} light years away, "
      if ship.course is some(:too_far) {
        "and can plot a course only {plotting_light_years} ahead."
      } else if ship.course is some(:no_way) {
        "and there's no way here in jumps of {jump_light_years}."
      } else {
        "and gave up looking for a course. There may be a very long way round."
      }
    </p>
    <button on.click={await begin_voyage(star)}>"Begin a new voyage here"</button>
  }
}

fn begin_voyage(star: Star) {
  detail =
    "Your present ship retires, and a new one starts at {star.name()}. You keep your logbook."
  if await dialog.confirm("Begin a new voyage?", detail, accept: "Begin") {
    ship.begin_voyage(star)
  }
}
