import test_tabs { BrowserTab, css, wait }
import ../helpers { heading, open_still, sky }
import ../rules/helpers as samples { star_named }

with test_tabs

fn wheel_in(tab: BrowserTab, times: Int) {
  for _ in 0..times { tab.scroll_by(sky(), 0.0, -400.0) }
}

test "the wheel alone leads from a neighborhood to a planet, and lets go of it on the way out" {
  set_time_limit(2m)
  tab = open_still(address: "/?at=nede-lexe-73")
  tab.click("Back to the region")
  expect heading(tab) == "348 stars"
  wheel_in(tab, 7)
  expect heading(tab) == "Nede Lexe 73"
  wheel_in(tab, 16)
  expect heading(tab) == "Nede Lexe 73 b"
  for _ in 0..4 { tab.click("Zoom out") }
  expect heading(tab) == "Nede Lexe 73"
}

test "a link glides down to its planet, and Back returns to the star" {
  set_time_limit(2m)
  tab = open_still(address: "/?at=nede-lexe-73")
  tab.set_reduced_motion(false)
  tab.set_frame_rate(4)
  tab.click(css("strong", text: "Nede Lexe 73 h"))
  wait(3s)
  ice_giant = tab.color_at(sky(), 300.0, 250.0)
  expect ice_giant.b > 100 and ice_giant.b > ice_giant.r
  tab.back()
  wait(3s)
  sun = tab.color_at(sky(), 300.0, 250.0)
  expect heading(tab) == "Nede Lexe 73" and sun.r > 250 and sun.r > sun.b
}

test "a drag takes over from a glide" {
  set_time_limit(2m)
  tab = open_still(address: "/?at=nede-lexe-73")
  tab.set_reduced_motion(false)
  tab.set_frame_rate(4)
  tab.click("Show all")
  tab.point_at(sky(), 300.0, 250.0)
  tab.pointer_down()
  tab.point_at(sky(), 400.0, 250.0)
  tab.pointer_up()
  wait(6s)
  expect heading(tab) == "Nede Lexe 73" and tab.color_at(sky(), 400.0, 250.0).r > 250
}

test "a planet's night is on the side away from its star" {
  set_time_limit(2m)
  tab = open_still(address: "/?at=nede-lexe-73-h")
  outward = bodies_of(star_named("Nede Lexe 73"))[6].angle
  (across, down) = (130.0 * outward.cos(), 130.0 * outward.sin())
  expect tab.color_at(sky(), 300.0 + across, 250.0 + down).b < 40
  expect tab.color_at(sky(), 300.0 - across, 250.0 - down).b > 150
}
