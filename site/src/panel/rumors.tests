import test_tabs { css }
import ../helpers { begin_new_voyage, heading, name_world, open_still, ship_status }

with test_tabs

test "chasing a rumor takes the jumps that it said, to the world that it told of" {
  set_time_limit(2m)
  tab = open_still(address: "/?at=nede-lexe-73")
  tab.click("Rumors")
  row = tab.texts(css("li strong")).find("A ringed pearl") else panic("it's rumored at home")
  expect tab.texts(css("li small"))[row] == "2 jumps, 8.7 light years"
  tab.double_click("Chase: A ringed pearl")
  expect ship_status(tab) == ["At Nede Lexe 110", "2 jumps, 8.7 light years"]
  expect heading(tab) == "Nede Lexe 110 h" and tab.has_text(css(".wonder"), "A ringed pearl")
  expect tab.texts(css(".shares dd"))[0] == "100%" and tab.texts(css(".facts dd"))[7] == "Yes"
}

test "a named world's rumor gives way to the next of its kind, at the end of the list" {
  set_time_limit(2m)
  tab = open_still(address: "/?at=nede-lexe-232-c")
  tab.click("Rumors")
  tab.click("Chase: A world ocean")
  name_world(tab, "Thalassa")
  tab.visit("/?at=nede-lexe-73")
  tab.click("Fly here: 1 jump, 3.8 light years")
  tab.click("Rumors")
  expect tab.texts(css("li strong")).last() == "A world ocean"
  expect tab.has_text(css(".page li:last-child"), "You have one")
  tab.click("Chase: A world ocean")
  expect tab.is_visible("Save to logbook") and tab.texts(css(".shares dd"))[1] == "100%"
}

test "out on the rim, the desk has nothing to offer" {
  set_time_limit(2m)
  tab = open_still(address: "/?at=yaja-sava-1")
  begin_new_voyage(tab)
  tab.click("Rumors")
  expect tab.count(css(".page li")) == 0 and tab.has_text(css(".page"), "found nothing unusual")
}
