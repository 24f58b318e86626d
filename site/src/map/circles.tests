import ../rules/helpers { star_named }
import ../rules/galaxy { Galaxy }
import ../rules/rumor { gather_rumors }
import ./camera { Camera, Shot }

test "circles are numbered in order, and those at one star share a badge" {
  (here, there) = (Pixel { x: 100.0, y: 100.0 }, Pixel { x: 200.0, y: 100.0 })
  badges = badges_for([here, there, there, here, Pixel { x: 0.0, y: 0.0 }])
  expect badges.map(badge => badge.text) == ["1, 4", "2, 3", "5"]
  expect badges[0].middle.distance_to(here) < 25.0 and badges[1].middle.distance_to(there) < 25.0
  expect badges_for([]) == []
}

test "no number hides another, even among the crowded rumors of the galaxy's core" {
  ship = star_named(each("Raba Baba 1", "Nede Lexe 73"))
  camera = Camera { shot: Shot.of(ship.position(), 42.0), width: 900.0, height: 800.0 }
  rumors = gather_rumors(Galaxy("quiet"), ship.address, [])
  badges = badges_for(rumors.map(rumor => camera.pixel_of(rumor.route.end().position())))
  expect badges.sum(badge => badge.text.split(',').list().size) == rumors.size
  for later, badge in badges {
    expect badges[..later].all(earlier => earlier.middle.distance_to(badge.middle) >= 14.0)
  }
}
