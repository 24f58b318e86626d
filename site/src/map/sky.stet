// The canvas that the galaxy is drawn on, and the gestures that it takes.
import browser
import extra/gestures
import ../paint/glow { empty_space }
import ../paint/pen { Pen }
import ../panel/wording { counted }
import ../state/desk
import ../state/logbook
import ../state/ship
import ../state/target
import ../state/telescope
import ./draw_census { draw_census }
import ./draw_stars { draw_starfield }
import ./system
import ./camera { Pixel }
import ./marks { draw_marks }
import ./pointer
import ./screen
import ./tiles

live shows_census = telescope.is_counting and desk.page == :telescope

live description: Text = match telescope.level {
  :galaxy => "A map of the galaxy"
  :neighborhood => "A map of a neighborhood of stars"
  :system => "A star and {counted(target.planets.size, "planet")}"
  :planet => "A planet from close by"
}

// The canvas is drawn again whenever any of these changes.
live scene = (
  (telescope.camera, screen.density, telescope.region, @shows_census),
  (target.star, target.planet, pointer.hovered_star),
  (ship.star, ship.flight, logbook.discoveries),
  (telescope.circled, desk.considered),
  (tiles.revision, system.revision),
)

pub view Sky() {
  var pointers = gestures.Pointers.new()

  fn move(event: PointerEvent) {
    if @pointers.move(event) is some(motion) { telescope.steer(motion) }
    pointer.rest(if @pointers.count() == 0 { Pixel { x: event.x, y: event.y } } else { none })
  }

  <canvas
    id="sky"
    class.pointing={pointer.is_over_something}
    role="img"
    tabindex="0"
    aria-label="{@description}. The arrow keys move it, and plus and minus zoom."
    on.mount={await keep_drawn(element)}
    on.pointerdown={@pointers.press(event)}
    on.pointermove={move(event)}
    on.pointerleave={pointer.rest(none)}
    on.pointerup={if @pointers.lift(event) { pointer.tap(Pixel { x: event.x, y: event.y }) }}
    on.pointercancel={@pointers.cancel(event)}
    on.keydown={pointer.press(event)}
    on.wheel.prevent={telescope.steer(gestures.wheel(event, always_zooms: true))}
  ></canvas>
}

fn keep_drawn(canvas: HTMLCanvasElement) {
  pen = canvas.get_context("2d", alpha: false) else return
  measure(canvas)
  ResizeObserver(_ => measure(canvas)).observe(canvas)
  loop {
    drawn = @scene
    fit(canvas, pen)
    draw(pen)
    _ = await Window.next_frame()
    await until @scene != drawn
  }
}

fn measure(canvas: HTMLCanvasElement) {
  telescope.resize(F64(canvas.client_width), F64(canvas.client_height))
}

// Gives the canvas one pixel for each of the screen's, while the pen goes on using CSS pixels.
fn fit(canvas: HTMLCanvasElement, pen: Pen) {
  screen.measure()
  density = screen.density
  width = (telescope.camera.width * density).round().to_int_clamped()
  height = (telescope.camera.height * density).round().to_int_clamped()
  if canvas.width != width { canvas.width = width }
  if canvas.height != height { canvas.height = height }
  pen.set_transform(density, 0, 0, density, 0, 0)
}

fn draw(pen: Pen) {
  camera = telescope.camera
  pen.fill_style = empty_space.css()
  pen.fill_rect(0, 0, camera.width, camera.height)
  tiles.draw_glow(pen, camera)
  draw_starfield(pen, camera, telescope.starfield, 1.0 - system.nearness(camera))
  if @shows_census { draw_census(pen, camera, target.galaxy, telescope.region) }
  draw_marks(pen, camera, 1.0 - system.nearness(camera))
  if target.star is some(star) { system.draw_system(pen, camera, star) }
}
