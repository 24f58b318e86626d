import test_tabs { BrowserTab, becomes_true, css, wait }
import ../helpers { at_home, begin_new_voyage, go_by_finder, heading, open_still, ship_status }

with test_tabs

// Starts a flight of four jumps, and returns during the first.
fn set_out() -> BrowserTab {
  tab = open_still(address: "/?at=nede-lexe-211")
  tab.click("Neighborhood")
  tab.set_reduced_motion(false)
  tab.set_frame_rate(4)
  tab.click("Fly here: 4 jumps, 16 light years")
  expect ship_status(tab) == ["Bound for Nede Lexe 211", "Jump 1 of 4"]
  tab
}

test "the ship flies to a star, adds up its jumps, and is still there after a reload" {
  set_time_limit(2m)
  tab = open_still(address: "/?at=nede-lexe-333")
  expect ship_status(tab) == at_home
  tab.click("Fly here: 1 jump, 4.8 light years")
  expect tab.is_visible("Your ship is here.")
  tab.visit("/?at=nede-lexe-73-f")
  expect ship_status(tab) == ["At Nede Lexe 333", "1 jump, 4.8 light years"]
  tab.click("Fly here: 1 jump, 4.8 light years")
  expect ship_status(tab) == ["At Nede Lexe 73", "2 jumps, 9.7 light years"]
  expect heading(tab) == "Nede Lexe 73 f"
}

test "Stop leaves the ship at the last star that it reached" {
  set_time_limit(2m)
  tab = set_out()
  expect becomes_true(10s, () => tab.is_visible("Jump 3 of 4"))
  tab.click("Stop")
  wait(5s)
  expect ship_status(tab)[1].starts_with("2 jumps")
  expect tab.has_text(css(".page"), "Fly here: 2 jumps")
}

test "when two tabs fly the ship at once, the one that jumps first keeps it" {
  set_time_limit(2m)
  other = open_still(address: "/?at=nede-lexe-333")
  tab = set_out()
  other.click("Fly here: 1 jump, 4.8 light years")
  wait(4s)
  expect other.is_visible("The flight is off, because another tab has moved the ship.")
  expect ship_status(tab) == ["At Nede Lexe 211", "4 jumps, 16 light years"]
  expect ship_status(other) == ship_status(tab)
}

// A real window hears of another's saves a little late. This one never hears, since it's in another
// browser, and all that it saves is carried across.
test "nothing that's saved in another galaxy moves or stops this ship, however late it comes" {
  set_time_limit(5m)
  (seed, is_flown) = each(("amber", true), ("Quiet", false))
  moment = each("Jump 3 of 4", "At Nede Lexe 211")
  other = open_still(address: "/?galaxy={seed}&at=raba-baba-37", browser: "deaf")
  at_first = ship_status(other)
  if is_flown {
    for button in ["Rumors", css(".tile:first-child button")] { other.click(button) }
  } else {
    begin_new_voyage(other)
  }

  expect ship_status(other) != at_first

  tab = set_out()
  expect becomes_true(10s, () => tab.is_visible(moment))
  for key in other.stored_keys(:local) { tab.store(:local, key, other.stored(:local, key)) }
  expect becomes_true(10s, () => not tab.is_visible("Stop"))
  tab.set_reduced_motion(true)
  tab.reload()
  expect ship_status(tab) == ["At Nede Lexe 211", "4 jumps, 16 light years"]
  tab.visit(other.address())
  expect ship_status(tab) == ship_status(other)
}

test "leaving for another galaxy ends the flight, and doesn't move the ship that's there" {
  set_time_limit(2m)
  other = open_still(address: "/?galaxy=amber&at=nede-lexe-1")
  in_amber = ship_status(other)
  other.close()
  tab = set_out()
  expect becomes_true(10s, () => tab.is_visible("Jump 2 of 4"))
  for seed in ["amber", "quiet"] {
    go_by_finder(tab, seed, "Nede Lexe 1")
    wait(2s)
    expect not tab.is_visible("The flight is off, because another tab has moved the ship.")
    expect (ship_status(tab) == in_amber) == (seed == "amber")
  }

  expect ship_status(tab)[1].starts_with("1 jump,")
}

test "a far star can't be flown to, but a new voyage can begin there" {
  set_time_limit(2m)
  tab = open_still(address: "/?at=tali-soje-5")
  expect tab.has_text(css(".far"), "and can plot a course only 250 ahead.")
  tab.click("Begin a new voyage here")
  tab.click("Cancel")
  expect ship_status(tab) == at_home
  begin_new_voyage(tab)
  expect ship_status(tab) == ["At Tali Soje 5", "0 jumps, 0 light years"]

  saved_text = tab.stored(:local, "ship/quiet") else panic("the voyage was saved")
  tab.store(:local, "ship/quiet", saved_text.replace(`"number":5`, `"number":99999`))
  expect ship_status(tab) == at_home
}

test "the helm says that there's no way only if there's none, and otherwise that it gave up" {
  set_time_limit(2m)

  // The second pair is joined, but it takes a search of 800,000 stars to find out how.
  (from, to, why) = each(
    ("rimo-losi-1", "rimo-foxo-2", "and there's no way here in jumps of 5."),
    ("tawe-saxa-1", "tawa-toqe-2", "and gave up looking for a course."),
  )
  tab = open_still(address: "/?at={from}")
  begin_new_voyage(tab)
  tab.visit("/?at={to}")
  expect tab.has_text(css(".far"), why)
}

// This is what the page saved after two flights, when every ship was under one key.
const old_fleet = `{"voyages":{"quiet":{"ship":{"column":1620,"row":2665,"number":5},"jumps":19,`
  + `"light_years":86.55751787294483},"amber":{"ship":{"column":2251,"row":2770,"number":5},`
  + `"jumps":22,"light_years":98.45625542779983}}}`

fn status_in(tab: BrowserTab, seed: Str) -> List<Text> {
  tab.visit("/?galaxy={seed}&at=raba-baba-37")
  ship_status(tab)
}

test "ships that an earlier version saved are where they were left, and fly on by themselves" {
  set_time_limit(3m)
  tab = open_still(address: "/?at=nede-lexe-73")
  tab.store(:local, "fleet", old_fleet)
  expect ship_status(tab) == ["At Nede Leqe 5", "19 jumps, 87 light years"]
  expect status_in(tab, "amber") == ["At Remo Dimi 5", "22 jumps, 98 light years"]
  tab.visit("/?at=nede-lexe-73")
  tab.click("Fly here: 19 jumps, 84 light years")
  expect status_in(tab, "quiet") == ["At Nede Lexe 73", "38 jumps, 170 light years"]
  expect status_in(tab, "amber") == ["At Remo Dimi 5", "22 jumps, 98 light years"]
  expect tab.stored(:local, "fleet") == old_fleet
}

test "a new voyage outranks the ship that an earlier version saved, and only in its own galaxy" {
  set_time_limit(3m)
  tab = open_still(address: "/?at=tali-soje-5")
  tab.store(:local, "fleet", old_fleet)
  expect ship_status(tab)[0] == "At Nede Leqe 5"
  begin_new_voyage(tab)
  tab.reload()
  expect ship_status(tab) == ["At Tali Soje 5", "0 jumps, 0 light years"]
  expect status_in(tab, "amber") == ["At Remo Dimi 5", "22 jumps, 98 light years"]
}

test "a ship that can't be saved still flies, with one warning, and is saved once there's room" {
  set_time_limit(3m)
  tab = open_still(address: "/?at=nede-lexe-333")
  tab.click("Fly here: 1 jump, 4.8 light years")
  tab.set_storage_full(true)
  for button in ["Rumors", "Chase: A world ocean"] { tab.click(button) }
  flown = ship_status(tab)
  expect flown[0] != "At Nede Lexe 333"
  expect tab.texts(css("[data-kind=error]")).count(text => text.contains("couldn't be saved")) == 1

  for seed in ["amber", "quiet"] { go_by_finder(tab, seed, "Nede Lexe 73") }
  expect ship_status(tab) == flown
  tab.set_storage_full(false)
  tab.click(css("button", showing: "Fly here"))
  flown_on = ship_status(tab)
  expect flown_on[0] == "At Nede Lexe 73" and status_in(tab, "quiet") == flown_on
}

test "a saved ship that can't be understood is set aside, and not written over" {
  set_time_limit(2m)
  tab = open_still(address: "/?at=nede-lexe-333")
  tab.store(:local, "ship/quiet", "damaged")
  tab.click("Fly here: 1 jump, 4.8 light years")
  expect status_in(tab, "quiet") == ["At Nede Lexe 333", "1 jump, 4.8 light years"]
  expect tab.stored(:local, "unread ship/quiet") == "damaged"
}
