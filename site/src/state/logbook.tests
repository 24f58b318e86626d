import test_tabs { css, wait }
import ../helpers { heading, name_world, open_still, wish_for }

with test_tabs

// The browser's own refusals are in test/refused_storage.mjs.
test "an entry or a wish that's stored but can't be understood isn't replaced unasked" {
  set_time_limit(3m)
  stored = each(`{"seed":"quiet","star":{"col`, `{"version":2}`)
  keys = ["logbook/nede-lexe-73-f in quiet", "wishes/Home"]
  tab = open_still(address: "/?at=nede-lexe-73-f")
  for key in keys { tab.store_file(key, stored.bytes) }
  wait(100ms)
  expect tab.has_text(css(".page .alert"), "This world's logbook entry couldn't be read")
  if tab.count("Name") > 0 { name_world(tab, "Second") }
  wish_for(tab, [("Least moons", "9"), ("Title", "Home")])
  tab.click("Save")
  wait(100ms)
  for key in keys { expect tab.stored_file(key)?.text() == stored }
  expect tab.has_text(css("dialog"), "Replace “Home”?")
}

test "Undo waits until the tab knows that the world has no other entry" {
  set_time_limit(2m)
  key = each("logbook/nede-lexe-73-f in quiet", "logbook/~1 nede-lexe-73-f in quiet")
  tab = open_still(address: "/?at=nede-lexe-73-f")
  name_world(tab, "Haven")
  tab.click("Remove")
  wait(100ms)
  tab.store_file(key, "damaged".bytes)
  wait(100ms)
  tab.click("Undo")
  wait(100ms)
  expect heading(tab) == "Nede Lexe 73 f" and tab.stored_file(key)?.text() == "damaged"
  tab.store_file(key, none)
  wait(100ms)
  expect heading(tab) == "Haven"
}
