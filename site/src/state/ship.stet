// Each galaxy has its own ship, which stays where it was left.
import widgets/toasts
import ../rules/address { Place }
import ../rules/navigator { Course, plot_course }
import ../rules/route { Route }
import ../rules/star { Star, star_at }
import ./animation { animate }
import ./dock
import ./target
import ./telescope

// `leg` counts the jumps that are done, and `share` is how far along the next one the ship is.
pub data Flight { route: Route, leg: Int = 0, share: F64 = 0.0 }

pub live voyage = dock.fleet.voyage_in(target.galaxy)
pub live star = star_at(target.galaxy, @voyage.ship) else panic("a voyage's star has been checked")

pub var flight: Flight? = none

// The way to the chosen star.
pub live course: Course? = if @flight is none and target.star is some(goal) {
  plot_course(target.galaxy, @voyage.ship, goal.address)
} else {
  none
}

task stop_on_leaving_galaxy {
  restart on target.seed

  stop()
}

pub fn is_at(star: Star) -> Bool { @flight is none and @voyage.ship == star.address }

// Flies a route, and then looks at `goal`. Each jump is saved as it's made.
pub action fly(route: Route, goal: Place) {
  skip if running

  @flight = Flight { route }
  telescope.look_along(route)
  await until not telescope.glide_to.running
  seconds = (6.0 / F64(route.jumps())).clamp(0.12, 0.7)
  for leg in 0..route.jumps() {
    await animate(seconds, share => @flight = Flight { route, leg, share })
    if not dock.jump(target.galaxy, route.stars[leg].address, route.stars[leg + 1].address) {
      @flight = none
      toasts.show("The flight is off, because another tab has moved the ship.", kind: :warning)
      return
    }
  }

  @flight = none
  telescope.visit(goal)
}

// The ship stays at the last star that it reached.
pub fn stop() {
  fly.stop()
  @flight = none
}

pub fn begin_voyage(start: Star) {
  stop()
  dock.begin_voyage(target.galaxy, start)
}
