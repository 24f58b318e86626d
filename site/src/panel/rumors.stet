import ../rules/route { jump_light_years }
import ../rules/rumor { Rumor }
import ../state/desk
import ../state/logbook
import ../state/ship
import ./wording { trip }

pub view Rumors() {
  <hgroup>
    <p class="eyebrow">"Heard around {ship.star.name()}"</p>
    <h2>"The rumor desk"</h2>
  </hgroup>
  if ship.flight is not none {
    <p class="muted">"There will be fresh talk when your ship arrives."</p>
  } else if desk.rumors.is_empty() {
    <p class="muted">
      "The desk found nothing unusual that jumps of {jump_light_years} light years can reach. "
      "There's more talk where the stars are thicker."
    </p>
  } else {
    <p class="muted">"Every one is true. The desk has already found the world, and a way there."</p>
    <ul class="tiles">
      for index, rumor in desk.rumors key rumor.wonder {
        <RumorTile number={index + 1} rumor={rumor}/>
      }
    </ul>
  }
}

view RumorTile(number: Int, rumor: Rumor) {
  <li
    class="tile"
    on.pointerenter={desk.consider(rumor.wonder.title)}
    on.pointerleave={desk.consider(none)}
    on.focusin={desk.consider(rumor.wonder.title)}
  >
    <span class="numeral">"{number}"</span>
    <span class="lines">
      <strong>{rumor.wonder.title}</strong>
      <em>{rumor.wonder.hearsay}</em>
      <small>
        {trip(rumor.route)}
        if logbook.wonders_found.has(rumor.wonder) { " · You have one" }
      </small>
    </span>
    <button
      class="small"
      aria-label="Chase: {rumor.wonder.title}"
      on.click={ship.fly(rumor.route, rumor.planet.place)}
    >
      "Chase"
    </button>
  </li>
}
