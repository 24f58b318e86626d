// Calls `show` on each frame for a while, with a share that runs up to 1. For someone who has asked
// for less motion, it goes straight to 1.
pub fn animate(seconds: F64, show: fn(F64)) {
  if not prefers_stillness() {
    start = await Window.next_frame()
    loop {
      share = (await Window.next_frame() - start) / 1_000.0 / seconds
      if share >= 1.0 { break }
      show(share)
    }
  }

  show(1.0)
}

pub fn prefers_stillness() -> Bool { Window.matches_media("(prefers-reduced-motion: reduce)") }
