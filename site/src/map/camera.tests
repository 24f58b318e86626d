// One light year is ten pixels.
const camera = Camera { shot: Shot { x: 100.0, y: -50.0, span: 60.0 }, width: 800.0, height: 600.0 }

expect camera.pixel_of(Point { x: 110_000, y: -55_000 }) == Pixel { x: 500.0, y: 250.0 }
expect camera.point_at(Pixel { x: 500.0, y: 250.0 }) == Point { x: 110_000, y: -55_000 }

// The view runs from 60 to 140 light years east, and from 80 to 20 north. Sectors are 32 wide.
expect camera.squares(12).size == 4 * 3

test "a zoom keeps what's under the pointer in place, even at the limit" {
  motion = Motion { x: 500.0, y: 250.0, scale: each(0.5, 2.0, 1_000.0) }
  zoomed = Camera { ..camera, shot: camera.follow(motion, 6.0) }
  expect zoomed.shot.span == max(60.0 / motion.scale, 6.0)
  expect zoomed.point_at(Pixel { x: 500.0, y: 250.0 }) == Point { x: 110_000, y: -55_000 }
}

test "a drag carries the sky with it" {
  shot = camera.follow(Motion { x: 0.0, y: 0.0, dx: 30.0, dy: -10.0 }, 6.0)
  expect shot == Shot { x: 97.0, y: -49.0, span: 60.0 }
}

test "an approach brings its goal toward the middle, and stops on it" {
  goal = Shot { x: 110.0, y: -50.0, span: 15.0 }
  halfway = Camera { ..camera, shot: camera.shot.approach(goal, 2.0) }
  expect halfway.project(goal.x, goal.y) == Pixel { x: 450.0, y: 300.0 }
  expect halfway.shot.approach(goal, 3.0) == goal
}
