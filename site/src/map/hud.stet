// The controls that lie over the map.
import icons { Icon }
import extra/zoomable/buttons { Buttons }
import ../panel/wording { counted }
import ../rules/address { Place }
import ../rules/rounding { rounded }
import ../state/ship
import ../state/target
import ../state/telescope { Level }
import ./camera { widest_span }

pub view Hud() {
  <header>
    <h1>"A Billion Quiet Stars"</h1>
    <nav aria-label="How close to look">
      for level in Level.all {
        <button
          class="plain"
          aria-current={if level == telescope.level { "true" }}
          disabled={level == :planet and target.planets.is_empty()}
          on.click={go_to(level)}
        >
          {level.label}
        </button>
      }
    </nav>
  </header>
  <ShipStatus/>
  <Buttons
    can_zoom_in={telescope.can_zoom_in}
    can_zoom_out={telescope.settled.shot.span < widest_span}
    on.zoom={telescope.zoom(value)}
  />
}

view ShipStatus() {
  <div class="ship">
    <button
      class="ghost icon"
      aria-label="Show the ship"
      on.click={telescope.look_around(ship.star)}
    >
      <Icon name={icons.rocket}/>
    </button>
    if ship.flight is some(flight) {
      <span class="lines">
        <strong>"Bound for {flight.route.end().name()}"</strong>
        <small>"Jump {flight.leg + 1} of {flight.route.jumps()}"</small>
      </span>
      <button class="small" on.click={ship.stop()}>"Stop"</button>
    } else {
      <span class="lines">
        <strong>"At {ship.star.name()}"</strong>
        <small>
          "{counted(ship.voyage.jumps, "jump")}, {rounded(ship.voyage.light_years)} light years"
        </small>
      </span>
    }
  </div>
}

// With no star chosen, the ship's own is meant.
fn go_to(level: Level) {
  star = target.star else ship.star
  match level {
    :galaxy => telescope.zoom(0.0)
    :neighborhood => telescope.look_around(star)
    :system if telescope.level == :planet => telescope.draw_back()
    :system => telescope.visit(Place { star: star.address })
    :planet => telescope.visit(Place { star: star.address, orbit: target.planet?.orbit else 0 })
  }
}
