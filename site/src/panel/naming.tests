import test_tabs { BrowserTab, css, wait }
import ../helpers { heading, name_world, open_still, store_unseen_name }

with test_tabs

test "a world can be named once the ship is there, and keeps its name and note" {
  set_time_limit(2m)
  tab = open_still(address: "/?at=nede-lexe-333-c")
  expect not tab.is_visible("Save to logbook")
  tab.click("Fly here: 1 jump, 4.8 light years")
  tab.type("Name", "   ")
  expect tab.is_disabled("Save to logbook")
  tab.type("Note", "Bring a coat.")
  name_world(tab, " Haven ")
  tab.reload()
  wait(100ms)
  expect heading(tab) == "Haven" and tab.is_visible("Bring a coat.")
}

test "a half-typed name doesn't follow you to the next world, and a canceled one isn't kept" {
  set_time_limit(2m)
  tab = open_still(address: "/?at=nede-lexe-73-f")
  tab.type("Name", "Hav")
  tab.click("System")
  tab.click("Planet")
  expect tab.value("Name") == ""
  name_world(tab, "Kiln")
  tab.click("Edit")
  tab.type("Name", "Oven")
  tab.click("Cancel")
  expect heading(tab) == "Kiln"
  tab.click("Edit")
  expect tab.value("Name") == "Kiln"
  name_world(tab, "Forge")
  tab.click("System")
  expect tab.texts(css(".tile strong"))[..2] == ["Forge", "Nede Lexe 73 c"]
}

test "Undo brings back a removed name, unless the world has a new one" {
  set_time_limit(2m)
  tab = open_still(address: "/?at=nede-lexe-73-f")
  name_world(tab, "Haven")
  tab.click("Remove")
  expect heading(tab) == "Nede Lexe 73 f"
  tab.click("Undo")
  expect heading(tab) == "Haven"
  tab.click("Remove")
  name_world(tab, "Harbor")
  tab.click("Undo")
  expect heading(tab) == "Harbor"
}

test "a name that can't be seen is empty, in the form and in a link" {
  set_time_limit(2m)
  tab = open_still(address: "/?at=nede-lexe-73-f&name=%E2%80%8B")
  for (name, is_empty) in [("\u{200b}", true), ("\u{3164}", true), ("🌊", false)] {
    tab.type("Name", name)
    expect tab.is_disabled("Save to logbook") == is_empty
  }

  name_world(tab, "👩\u{200d}🚀")
  expect heading(tab) == "👩\u{200d}🚀" and not tab.has_text(css(".page"), "The sender")
}

test "an entry that was saved with an unseen name goes by its address wherever it's shown" {
  set_time_limit(2m)
  tab = open_still(address: "/?at=nede-lexe-73")
  store_unseen_name(tab)
  expect tab.texts(css(".tile strong"))[4] == "Nede Lexe 73 f"
  tab.click("Logbook")
  expect tab.texts(css(".gallery strong")) == ["Nede Lexe 73 f"]
  tab.click(css(".gallery strong"))
  expect heading(tab) == "Nede Lexe 73 f"
  tab.click("Edit")
  expect tab.value("Name") == "Nede Lexe 73 f"
  for button in ["Cancel", "Remove"] { tab.click(button) }
  expect tab.is_visible("Nede Lexe 73 f is out of your logbook.")
}

// Opens a world's entry for editing, and meanwhile saves a note for it in another tab.
fn edit_while_another_tab_adds_a_note(field: Str, text: Str) -> BrowserTab {
  tab = open_still(address: "/?at=nede-lexe-73-f")
  name_world(tab, "Haven")
  other = open_still(address: "/?at=nede-lexe-73-f")
  tab.click("Edit")
  tab.type(field, text)
  other.click("Edit")
  other.type("Note", "Bring a coat.")
  other.click("Save to logbook")
  wait(100ms)
  tab
}

test "renaming a world keeps a note that another tab has just saved" {
  set_time_limit(2m)
  tab = edit_while_another_tab_adds_a_note("Name", "Harbor")
  expect tab.value("Note") == "Bring a coat."

  // The first press points out the change.
  for _ in 0..2 { tab.click("Save to logbook") }
  expect heading(tab) == "Harbor" and tab.texts(css(".note")) == ["Bring a coat."]
}

test "a note isn't saved over another tab's without showing that one first" {
  set_time_limit(2m)
  tab = edit_while_another_tab_adds_a_note("Note", "Bring a hat.")
  tab.click("Save to logbook")
  expect tab.has_text(css(".page"), "Bring a coat.") and tab.value("Note") == "Bring a hat."
  tab.click("Keep mine")
  tab.click("Save to logbook")
  expect tab.texts(css(".note")) == ["Bring a hat."]
}

type Detour = logbook | galaxy | system | reload | closed_tab | ship_flown_from_another_tab

// Takes the form off the screen, and returns a tab that has come back to it.
fn take_detour(tab: BrowserTab, detour: Detour) -> BrowserTab {
  match detour {
    :logbook => for button in ["Logbook", "Telescope"] { tab.click(button) }
    :galaxy => for button in ["Galaxy", "Planet"] { tab.click(button) }
    :system => {
      tab.click("System")
      tab.back()
    }
    :reload => tab.reload()
    :closed_tab => {
      address = tab.address()
      tab.close()
      return open_still(address)
    }
    :ship_flown_from_another_tab => {
      open_still(address: "/?at=nede-lexe-333").click("Fly here: 1 jump, 4.8 light years")
      tab.click("Fly here: 1 jump, 4.8 light years")
      tab.click("Continue here")  // The form takes the words to be the other tab's.
    }
  }

  wait(100ms)
  tab
}

test "words that haven't been saved are still there after a detour" {
  set_time_limit(5m)
  detour = each(Detour.all)
  first = open_still(address: "/?at=nede-lexe-73-f")
  first.type("Name", "Hav")
  first.type("Note", "Bring a")
  tab = take_detour(first, detour)
  expect (tab.value("Name"), tab.value("Note")) == ("Hav", "Bring a")
}

test "an unfinished change to an entry is still open after a detour, until it's saved" {
  set_time_limit(2m)
  detour = each(Detour.logbook, Detour.reload)
  tab = open_still(address: "/?at=nede-lexe-73-f")
  name_world(tab, "Haven")
  tab.click("Edit")
  tab.type("Note", "Bring a")
  expect take_detour(tab, detour).value("Note") == "Bring a"
  tab.click("Save to logbook")
  wait(100ms)
  expect take_detour(tab, detour).texts(css(".note")) == ["Bring a"]
}

test "a name of 39 characters with emoji is saved whole, and can be edited" {
  set_time_limit(2m)
  tab = open_still(address: "/?at=nede-lexe-73-f")
  name_world(tab, "🌊 The Great Blue Harbor of Tomorrow 🌊🌊🌊")
  expect heading(tab) == "🌊 The Great Blue Harbor of Tomorrow 🌊🌊🌊"
  tab.click("Edit")
  for key in ["end", "backspace"] { tab.press_in("Name", key) }
  tab.click("Save to logbook")
  expect heading(tab) == "🌊 The Great Blue Harbor of Tomorrow 🌊🌊"
}

const too_long: Text = "That name is too long. It can have up to 40 characters."

test "the Name field keeps all that it's given, and saves it just if it has up to 40 characters" {
  set_time_limit(5m)

  // These take one, two, three and four bytes, and the last takes two of UTF-16's units.
  character = each("e", "é", "海", "🌊")
  tab = open_still(address: "/?at=nede-lexe-73-f")
  var saved = "Nede Lexe 73 f"
  for is_pasted in [false, true] {
    for count in [41, 40] {
      name = "{character.repeat(count - 1)}{if is_pasted { character } else { "!" }}"
      tab.type("Name", if is_pasted { "" } else { name })
      if is_pasted { tab.paste("Name", " {name} ") }
      expect tab.value("Name").trim() == name
      expect tab.texts(css(".page .alert")) == if count > 40 { [too_long] } else { [] }
      tab.press_in("Name", "enter")
      wait(100ms)
      if count <= 40 { saved = name }
      expect heading(tab) == saved
    }

    tab.click("Edit")
  }
}
