import test_tabs { css, wait }
import ../helpers { name_world, open_still, wish_for }

with test_tabs

// The browser's own refusals are in test/refused_storage.mjs.
test "an entry or a wish that's stored but can't be understood isn't replaced unasked" {
  set_time_limit(3m)
  stored = each(`{"seed":"quiet","star":{"col`, `{"version":2}`)
  keys = ["logbook/nede-lexe-73-f in quiet", "wishes/Home"]
  tab = open_still(address: "/?at=nede-lexe-73-f")
  for key in keys { tab.store_file(key, stored.bytes) }
  wait(100ms)
  if tab.count("Name") > 0 { name_world(tab, "Second") }
  wish_for(tab, [("Least moons", "9"), ("Title", "Home")])
  tab.click("Save")
  wait(100ms)
  for key in keys { expect tab.stored_file(key)?.text() == stored }
  expect tab.has_text(css("dialog"), "Replace “Home”?")
}
