import test_tabs { BrowserTab, css, role, wait }
import ../helpers {
  at_home, heading, name_world, open_still, restore, ship_status, store_unseen_name,
}
import ../rules/helpers as samples { entry_at, havens_and_rocks, three_entries }

with test_tabs

fn saved_copy(tab: BrowserTab) -> Text {
  for button in ["Logbook", "Save a copy"] { tab.click(button) }
  tab.downloads().last()?.text() else panic("a file was downloaded")
}

test "a copy has the form that README.md gives, with every galaxy and no unsaved words" {
  set_time_limit(2m)
  tab = open_still(address: "/?galaxy=amber&at=remo-dibi-51-b")
  store_unseen_name(tab)
  tab.type("Name", "Unsaved")
  expect saved_copy(tab) == """
    \{
      "format": "A Billion Quiet Stars logbook 1",
      "entries": [
        \{
          "seed": "quiet",
          "address": "Nede Lexe 73 f",
          "name": "\u{200b}",
          "note": "",
          "named_at": "2027-01-01T09:00:01.000252Z"
        \}
      ]
    \}
    """
  expect tab.downloads().map(file => file.name) == ["quiet-stars-logbook.json"]
  expect tab.has_text(css(".page"), "lives only in this browser")
}

fn fresh_logbook() -> BrowserTab {
  tab = open_still(address: "/?at=nede-lexe-73", browser: "fresh")
  tab.click("Logbook")
  tab
}

fn gallery_names(tab: BrowserTab) -> List<Text> { tab.texts(css(".gallery strong")) }

fn reports(tab: BrowserTab, added: Str, same: Int, differed: Int) -> Bool {
  tab.texts(css(".page .alert")) == [
    "{added} added, {same} already here with the same name and note, {differed} differed and kept.",
  ]
}

test "a copy brings two galaxies' worlds to a fresh browser, and leaves its ship alone" {
  set_time_limit(5m)
  home = open_still(address: "/?at=nede-lexe-333-c")
  home.click("Fly here: 1 jump, 4.8 light years")
  home.type("Note", `"wet", warm \ é🌌`)
  name_world(home, "Haven")
  home.hide()
  wait(24h)
  home.show()
  home.visit("/?at=nede-lexe-232-c")
  home.click(css("button", showing: "Fly here"))
  name_world(home, "Deep")
  home.visit("/?galaxy=amber&at=remo-dibi-51-b")
  name_world(home, "Kiln")
  file = saved_copy(home)

  tab = fresh_logbook()
  restore(tab, file)
  expect reports(tab, "3 worlds", 0, 0) and saved_copy(tab) == file
  expect gallery_names(tab) == ["Deep", "Haven"] and tab.is_visible("2 of 12 wonders")
  expect tab.texts(css(".gallery small:last-child")) == ["Mar 2, 2027", "Mar 1, 2027"]
  expect ship_status(tab) == at_home
  tab.click(css("strong", text: "Haven"))
  expect tab.texts(css(".note")) == [`"wet", warm \ é🌌`]
  for button in ["Logbook", "amber", "Logbook"] { tab.click(button) }
  expect gallery_names(tab) == ["Kiln"]
}

test "restored worlds leave the rumor desk" {
  set_time_limit(2m)
  (wonder, jumps, world) = each(
    ("A survivor", "1 jump,", "Nede Lexe 333 d"),
    ("A world ocean", "2 jumps,", "Nede Lexe 254 d"),
  )
  tab = fresh_logbook()
  restore(tab, write_backup(three_entries()))
  for button in ["Rumors", "Chase: {wonder}"] { tab.click(button) }
  expect heading(tab) == world and ship_status(tab)[1].starts_with(jumps)
}

test "restoring again brings back what was removed, and keeps what was renamed" {
  set_time_limit(3m)
  (tab, file) = (fresh_logbook(), write_backup(three_entries()))
  for _ in 0..2 { restore(tab, file) }
  expect reports(tab, "0 worlds", 3, 0)
  for target in [css("strong", text: "Haven"), "Edit"] { tab.click(target) }
  name_world(tab, "Harbor")
  for target in ["Logbook", css("strong", text: "Deep"), "Remove", "Logbook"] { tab.click(target) }
  restore(tab, file)
  expect reports(tab, "1 world", 1, 1) and gallery_names(tab) == ["Deep", "Harbor"]
  expect tab.texts(css(".differences li"))
    == [`The file calls Nede Lexe 333 c in quiet “Haven”, with the note “"wet", warm \ é🌌”.`]

  // Removing a renamed world doesn't uncover the name that it was restored with.
  for target in [css("strong", text: "Harbor"), "Remove"] { tab.click(target) }
  tab.reload()
  tab.click("Logbook")
  expect gallery_names(tab) == ["Deep"]
}

test "a list of differences says so if it goes on, and scrolls to the last of them" {
  set_time_limit(3m)
  (tab, entries) = (fresh_logbook(), havens_and_rocks())
  renamed = entries.map(entry => Entry { ..entry, name: "Other" })
  for file in [entries, renamed[..2]] { restore(tab, write_backup(file)) }
  expect tab.count(css(".differences li")) == 2 and tab.count(css(".differences p")) == 0

  restore(tab, write_backup(renamed))
  expect reports(tab, "0 worlds", 0, 16)
  expect tab.texts(css(".differences p")) == ["Scroll this list to see all 16 differences."]
  expect tab.bounding_box(css(".differences p")).y < tab.bounding_box(css(".differences ul")).y
  var seen = Set<Text>()
  for _ in 0..6 {
    (list, rows) = (tab.bounding_box(css(".differences ul")), tab.texts(css(".differences li")))
    for index, row in tab.bounding_boxes(css(".differences li")) {
      if list.y <= row.y and row.y + row.height <= list.y + list.height + 1.0 {
        seen.add(rows[index])
      }
    }

    tab.scroll_by(css(".differences ul"), 0.0, 130.0)
    wait(100ms)
  }

  expect seen.size == 16
}

test "a refused file changes nothing, and the page says why" {
  set_time_limit(2m)
  (tab, file) = (fresh_logbook(), write_backup(three_entries()))
  refusals: List<(List<u8>, Text)> = [
    (
      file.replace("Nede Lexe 232 c", "Nede Lexe 73 i").into_bytes(),
      "Entry 3, “Nede Lexe 73 i” in the galaxy “quiet”, leads to no planet.",
    ),
    (
      file.replace("Kiln", "").into_bytes(),
      "Entry 2, “Remo Dibi 51 b” in the galaxy “amber”, has an empty name.",
    ),
    (
      file.replace("Kiln", "K".repeat(41)).into_bytes(),
      "Entry 2, “Remo Dibi 51 b” in the galaxy “amber”, has a name of over 40 characters.",
    ),
    (file.bytes[..file.size / 2], "That file is cut short or damaged."),
    ([], "That file isn't a logbook."),
    ([0x89, 'P', 'N', 'G', 13, 10, 26, 10, 0, 0, 0, 13], "That file isn't a logbook."),
  ]
  for (bytes, reason) in refusals {
    restore(tab, bytes)
    expect tab.texts(role(:alert)) == ["Nothing was restored. {reason}"]
  }

  expect heading(tab) == "0 worlds named" and saved_copy(tab) == write_backup([])
}

test "seeds that look alike stay apart in a copy" {
  set_time_limit(5m)
  seeds = ["Quiet", "caf%C3%A9", "cafe%CC%81"]
  home = open_still(address: "/?at=nede-lexe-73")
  for seed in seeds {
    home.visit("/?galaxy={seed}")
    for button in ["System", "Planet"] { home.click(button) }
    name_world(home, "In {seed}")
  }

  tab = fresh_logbook()
  restore(tab, saved_copy(home))
  expect reports(tab, "3 worlds", 0, 0) and heading(tab) == "0 worlds named"
  for seed in seeds {
    tab.visit("/?galaxy={seed}&at=raba-baba-37")
    tab.click("Logbook")
    expect gallery_names(tab) == ["In {seed}"]
  }
}

test "an entry with an unseen name is copied and restored like any other" {
  set_time_limit(2m)
  (home, tab) = (open_still(address: "/?at=nede-lexe-73"), fresh_logbook())
  store_unseen_name(home)
  restore(tab, saved_copy(home))
  expect gallery_names(tab) == ["Nede Lexe 73 f"] and saved_copy(tab) == saved_copy(home)
}

test "a name that one tab saves while two others are restoring is the one that stays" {
  set_time_limit(3m)
  namer = open_still(address: "/?at=nede-lexe-73-f", browser: "fresh")
  namer.type("Name", "Mine")
  tabs = [fresh_logbook(), fresh_logbook()]
  for index, tab in tabs {
    entries =
      ["b", "f"].map(letter => entry_at("quiet", "Nede Lexe 73 {letter}", "File {index}", 0))
    tab.add_file("copy.json", "application/json", write_backup(entries).bytes)
    tab.type(css("input[type=file]"), "copy.json")
  }

  expect tabs.all(tab => tab.is_visible("Restoring…"))
  namer.click("Save to logbook")
  wait(100ms)
  expect heading(namer) == "Mine"
  for tab in tabs { expect gallery_names(tab) == ["Mine", "File 0"] }

  // No other timing could have lost it, since only the form saves under a world's own key.
  expect namer.stored_file("logbook/nede-lexe-73-f in quiet") is not none
  expect namer.stored_file("logbook/nede-lexe-73-b in quiet") is none
}

test "if the browser is full, the page says so, adds nothing, and can try again" {
  set_time_limit(3m)
  has_failed_before = each(false, true)
  (tab, file) = (open_still(address: "/?at=nede-lexe-73-f"), write_backup(three_entries()))
  tab.set_storage_full(true)
  if has_failed_before { name_world(tab, "Mine") }
  tab.click("Logbook")
  before = gallery_names(tab)
  restore(tab, file)
  wait(6s)
  expect gallery_names(tab) == before
    and tab.texts(css(".page .alert"))
      == ["Nothing was restored. This browser couldn't store the entries."]
  tab.set_storage_full(false)
  restore(tab, file)
  expect reports(tab, "3 worlds", 0, 0)
  tab.reload()
  tab.click("Logbook")
  expect gallery_names(tab) == before + ["Deep", "Haven"]
}
