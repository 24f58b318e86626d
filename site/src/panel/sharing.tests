import test_tabs { css, open_tab }
import ../helpers { heading, name_world, open_still }

test "a friend who opens a copied link finds the same world, and is told its name" with test_tabs {
  set_time_limit(2m)
  tab = open_still(address: "/?at=nede-lexe-73-f")
  name_world(tab, "Salt & Rain")
  tab.click("Copy link")
  query = tab.copied()?.cut('?').1 else panic("a link was copied")
  friend = open_tab("/?{query}", browser: "friend")
  expect heading(friend) == "Nede Lexe 73 f"
  expect friend.is_visible("The sender calls it “Salt & Rain”.")
  expect friend.texts(css("dd")) == tab.texts(css("dd"))
}

test "a link's name is shown only if it has up to 40 characters" with test_tabs {
  set_time_limit(2m)
  wave = "%F0%9F%8C%8A"
  tab = open_still(address: "/?at=nede-lexe-73-f&name={wave.repeat(40)}")
  expect tab.is_visible("The sender calls it “{"🌊".repeat(40)}”.")
  tab.visit("/?at=nede-lexe-73-f&name={wave.repeat(41)}")
  expect heading(tab) == "Nede Lexe 73 f" and not tab.has_text(css(".page"), "The sender")
}

type RefusingCopier {}

RefusingCopier is Copier {
  fn write(self, _text: Str) -> Copier.write { :refused }
}

test "a link that can't be copied is shown instead" with test_tabs, Copier = RefusingCopier {} {
  set_time_limit(2m)
  tab = open_still(address: "/?at=nede-lexe-73-f")
  tab.resize(360, 740)
  name_world(tab, "Haven")
  for button in ["System", "Logbook", "Copy link"] { tab.click(button) }
  expect tab.has_text(css("body"), "/?galaxy=quiet&at=nede-lexe-73-f&name=Haven")
  expect not tab.overflows_horizontally(css("[data-kind=error]"))
}
