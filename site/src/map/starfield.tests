import ./camera { Shot }

fn camera_at(span: F64) -> Camera {
  Camera { shot: Shot { x: 9_000.0, y: 20_000.0, span }, width: 900.0, height: 700.0 }
}

test "from any height, the map shows a few thousand stars, and each has an address" {
  galaxy = Galaxy("quiet")
  field = Starfield(galaxy, camera_at(each(150_000.0, 8_000.0, 300.0)))
  expect 2_000 < field.lights.size < 3_500
  for index in 0..field.lights.size by 20 {
    expect identify(galaxy, field.lights[index]) is not none
  }
}

test "close up, the map leaves out no star" {
  (galaxy, camera) = (Galaxy("quiet"), camera_at(50.0))
  field = Starfield(galaxy, camera)
  stars = camera.squares(sector_depth).flat_map(sector => stars_in(galaxy.region(sector)))
  in_view = stars.filter(star => camera.sees(camera.pixel_of(star.position()), 0.0))
  expect in_view.size > 100
  for star in in_view {
    expect field.star_near(galaxy, camera, camera.pixel_of(star.position()), 1.0) == star
  }
}
