import ../rules/address { Address }
import ../rules/galaxy { Galaxy }
import ../rules/planet { planets_of }
import ../rules/star { stars_in }

test "the ice, seas and clouds that are laid out cover what the climate says that they do" {
  stars = stars_in(Galaxy("quiet").region(Address { column: 2300, row: 2100, number: 1 }.sector()))
  planets = stars.flat_map(star => planets_of(star)).filter(planet => planet.ground().sea > 0)
  grid = List.filled_by(2_500, index => Spot(F64(index % 50) / 50.0, F64(index) / 1_250.0 - 1.0))
  expect planets.size > 100
  for index in 0..planets.size by 5 {
    planet = planets[index]
    terrain = Terrain(planet)
    spots = grid.map(spot => terrain.at(spot, height_at(planet, spot)))
    ice = spots.count(spot => spot.ice > 0.0) / 25
    sea = spots.count(spot => spot.ice <= 0.0 and spot.land <= 0.0) / 25
    cloud = spots.count(spot => spot.cloud > 0.0) / 25
    expect (ice - planet.ground().ice).abs() <= 4 and (sea - planet.ground().sea).abs() <= 4
    expect (cloud - planet.climate.cloud).abs() <= 4
  }
}
