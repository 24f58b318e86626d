import test_tabs { BrowserTab, css, wait }
import ../helpers { name_world, open_still, store_unseen_name }

with test_tabs

fn saved_copy(tab: BrowserTab) -> Text {
  for button in ["Logbook", "Save a copy"] { tab.click(button) }
  tab.downloads().last()?.text() else panic("a file was downloaded")
}

test "a copy has the form that README.md gives, with every galaxy and no unsaved words" {
  set_time_limit(2m)
  tab = open_still(address: "/?galaxy=amber&at=remo-dibi-51-b")
  store_unseen_name(tab)
  tab.type("Name", "Unsaved")
  expect saved_copy(tab) == """
    \{
      "format": "A Billion Quiet Stars logbook 1",
      "entries": [
        \{
          "seed": "quiet",
          "address": "Nede Lexe 73 f",
          "name": "\u{200b}",
          "note": "",
          "named_at": "2027-01-01T09:00:01.000252Z"
        \}
      ]
    \}
    """
  expect tab.downloads().map(file => file.name) == ["quiet-stars-logbook.json"]
  expect tab.has_text(css(".page"), "lives only in this browser")
}
