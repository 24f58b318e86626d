import browser

// How many of the screen's pixels there are across each CSS pixel.
pub var density = window.device_pixel_ratio

pub fn measure() { @density = window.device_pixel_ratio }

// Moving the window to another screen may change the density, and no element's size.
task follow_density {
  restart on @density

  window.match_media("(resolution: {@density}dppx)").on_change(_ => measure())

  // A listener lasts only as long as its task, so this waits to be restarted.
  await until false
}
