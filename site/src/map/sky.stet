// The canvas that the galaxy is drawn on, and the gestures that it takes.
import browser
import extra/gestures
import ../paint/glow { empty_space }
import ../paint/pen { Pen }
import ../state/target
import ../state/telescope
import ./draw_census { draw_census }
import ./draw_stars { draw_starfield }
import ./system
import ./tiles

// The canvas is drawn again whenever any of these changes.
live scene = (telescope.camera, tiles.revision, system.revision, target.star)

pub view Sky() {
  var pointers = gestures.Pointers.new()

  <canvas
    id="sky"
    role="img"
    tabindex="0"
    aria-label="A map of the galaxy"
    on.mount={await keep_drawn(element)}
    on.pointerdown={@pointers.press(event)}
    on.pointermove={if @pointers.move(event) is some(motion) { telescope.steer(motion) }}
    on.pointerup={if @pointers.lift(event) { tap(event) }}
    on.pointercancel={@pointers.cancel(event)}
    on.keydown={press(event)}
    on.wheel.prevent={telescope.steer(gestures.wheel(event, always_zooms: true))}
  ></canvas>
}

fn tap(event: PointerEvent) {
  telescope.nudge(gestures.Motion { x: event.x, y: event.y, scale: 5.0 })
}

fn keep_drawn(canvas: HTMLCanvasElement) {
  pen = canvas.get_context("2d", alpha: false) else return
  measure(canvas)
  ResizeObserver(_ => measure(canvas)).observe(canvas)
  loop {
    drawn = @scene
    fit(canvas, pen)
    draw(pen)
    _ = await Window.next_frame()
    await until @scene != drawn
  }
}

fn press(event: KeyEvent) {
  motion = gestures.key(event, telescope.camera.width, telescope.camera.height) else return
  event.prevent_default()
  if motion.scale == 1.0 { telescope.nudge(motion) } else { telescope.zoom(motion.scale) }
}

fn measure(canvas: HTMLCanvasElement) {
  telescope.resize(F64(canvas.client_width), F64(canvas.client_height))
}

// Gives the canvas one pixel for each of the screen's, while the pen goes on using CSS pixels.
fn fit(canvas: HTMLCanvasElement, pen: Pen) {
  density = window.device_pixel_ratio
  width = (telescope.camera.width * density).round().to_int_clamped()
  height = (telescope.camera.height * density).round().to_int_clamped()
  if canvas.width != width { canvas.width = width }
  if canvas.height != height { canvas.height = height }
  pen.set_transform(density, 0, 0, density, 0, 0)
}

fn draw(pen: Pen) {
  camera = telescope.camera
  pen.fill_style = empty_space.css()
  pen.fill_rect(0, 0, camera.width, camera.height)
  tiles.draw_glow(pen, camera)
  draw_starfield(pen, camera, telescope.starfield, 1.0 - system.nearness(camera))
  if telescope.is_counting { draw_census(pen, camera, target.galaxy, telescope.region) }
  if target.star is some(star) { system.draw_system(pen, camera, star) }
}
