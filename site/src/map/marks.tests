import test_tabs { BrowserTab, css, wait }
import ../helpers {
  begin_new_voyage, click_sky, heading, name_world, open_still, ringed_ocean, seek, sky,
}
import ../rules/galaxy { Galaxy }
import ../rules/helpers as samples { star_named }
import ../rules/rumor { gather_rumors }
import ../rules/square { Point }
import ./camera { Shot, galaxy_shot }
import ./orrery { bodies_of }

with test_tabs

// A line is thin, so this looks at a few pixels across it.
fn is_gold_near(tab: BrowserTab, x: F64, y: F64) -> Bool {
  [-1.0, 0.0, 1.0].any(offset => {
    color = tab.color_at(sky(), x + offset, y)
    color.r > 55 and color.r > color.g > color.b
  })
}

test "the ship's range, a route, a named world and the scale are drawn where they belong" {
  set_time_limit(2m)
  tab = open_still(address: "/?at=nede-lexe-73-c")
  name_world(tab, "Cinder")
  tab.click("Neighborhood")
  tab.click("Rumors")
  wait(100ms)

  // The ship is in the middle, and five light years are 59.5 pixels.
  expect is_gold_near(tab, 359.5, 250.0) and not is_gold_near(tab, 365.0, 250.0)
  pin = tab.color_at(sky(), 303.0, 254.0)
  expect pin.g > 180 and pin.g > pin.r

  // The bar is for ten light years, and its middle is at 522.
  expect tab.color_at(sky(), 465.0, 442.0).b > 200 and tab.color_at(sky(), 459.0, 442.0).b < 100

  (home, ocean) = (star_named("Nede Lexe 73").position(), star_named("Nede Lexe 232").position())
  x = 300.0 + F64(ocean.x - home.x) / 2.0 * 0.0119
  y = 250.0 + F64(ocean.y - home.y) / 2.0 * 0.0119
  expect not is_gold_near(tab, x, y)
  tab.hover("Chase: A world ocean")
  wait(100ms)
  expect is_gold_near(tab, x, y)
}

// Where a point is on the map that `open_still` gives.
fn pixel_in(shot: Shot, point: Point) -> Pixel {
  Camera { shot, width: 600.0, height: 500.0 }.pixel_of(point)
}

fn centers_of(shot: Shot, stars: [Star]) -> List<Pixel> {
  stars.map(star => pixel_in(shot, star.position()))
}

fn are_numbered(tab: BrowserTab, shot: Shot, stars: [Star]) -> Bool {
  badges_for(centers_of(shot, stars)).all(badge => {
    color = tab.color_at(sky(), badge.middle.x, badge.middle.y - 6.0)
    color.r > 200 and color.b < 130
  })
}

// Each of these stars is drawn, and has its badge.
fn are_circled(tab: BrowserTab, shot: Shot, stars: [Star]) -> Bool {
  are_drawn = centers_of(shot, stars).all(center => {
    color = tab.color_at(sky(), center.x, center.y)
    max(color.r, color.b) > 220
  })

  are_drawn and are_numbered(tab, shot, stars)
}

test "at Raba Baba 1, every rumor's circle has its star and its number" {
  set_time_limit(2m)
  ship = star_named("Raba Baba 1")
  stars = gather_rumors(Galaxy("quiet"), ship.address, []).map(rumor => rumor.route.end())
  tab = open_still(address: "/?at=raba-baba-1")
  begin_new_voyage(tab)
  tab.click("Neighborhood")
  wait(100ms)
  shot = Shot.of(ship.position(), 42.0)
  expect not are_circled(tab, shot, stars)
  tab.click("Rumors")
  wait(100ms)
  expect are_circled(tab, shot, stars)
  expect tab.texts(css(".numeral")) == List.filled_by(stars.size, index => "{index + 1}")

  // The lighthouse's pulsar is too faint for the starfield, but it can be chosen while it's drawn.
  pulsar = stars.first_where(star => star.nature().kind == :pulsar) else panic("it's rumored here")
  pixel = pixel_in(shot, pulsar.position())
  click_sky(tab, pixel.x, pixel.y)
  expect heading(tab) == pulsar.name()
}

test "offers are circled while their page is open, with the route of the one that's pointed at" {
  set_time_limit(3m)
  stars = ["Lexe 17", "Lexe 241", "Lexe 241", "Lexe 103", "Lexe 103"].map(
    name => star_named("Nede {name}")
  )
  home = star_named("Nede Lexe 73").position()
  tab = open_still(address: "/?at=nede-lexe-73")
  tab.click("Neighborhood")
  seek(tab, [("Least size", "3")])
  shot = Shot.of(home, 42.0)
  expect are_circled(tab, shot, stars) and tab.texts(css(".numeral")) == ["1", "2", "3", "4", "5"]

  far = stars[4].position()
  halfway = pixel_in(shot, Point { x: (home.x + far.x) / 2, y: (home.y + far.y) / 2 })

  // The list has scrolled in under the pointer, so that's moved off it.
  tab.hover("Wishes")
  wait(100ms)
  expect not is_gold_near(tab, halfway.x, halfway.y)
  tab.hover("Chase: Nede Lexe 103 f")
  wait(100ms)
  expect is_gold_near(tab, halfway.x, halfway.y)
  tab.click("Logbook")
  wait(100ms)
  expect not are_circled(tab, shot, stars)
}

test "offers are circled from any height, and can be brought into view" {
  set_time_limit(3m)
  tab = open_still()
  seek(tab, ringed_ocean)
  stars = ["Lexe 123", "Lexe 174", "Leve 318", "Levi 321", "Lese 105"].map(
    name => star_named("Nede {name}")
  )
  expect are_circled(tab, galaxy_shot, stars)
  tab.click("Show on the map")
  expect tab.texts(css("nav [aria-current]")) == ["Neighborhood"]
    and heading(tab) == "Wish for a world"
}

test "zooming out from a planet with Rumors open brings their numbered circles into view" {
  set_time_limit(2m)
  ship = star_named("Nede Lexe 73")
  stars = gather_rumors(Galaxy("quiet"), ship.address, []).map(rumor => rumor.route.end())
  tab = open_still(address: "/?at=nede-lexe-73-f")
  tab.click("Rumors")
  for _ in 0..12 { tab.click("Zoom out") }
  wait(100ms)
  close_up = bodies_of(ship)[4].close_up()
  expect are_numbered(tab, Shot { ..close_up, span: 4_096.0 * close_up.span }, stars)
}
