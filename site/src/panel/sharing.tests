import test_tabs { css }
import ../helpers { name_world, open_still }

type RefusingCopier {}

RefusingCopier is Copier {
  fn write(self, _text: Str) -> Copier.write { :refused }
}

test "a link that can't be copied is shown instead" with test_tabs, Copier = RefusingCopier {} {
  set_time_limit(2m)
  tab = open_still(address: "/?at=nede-lexe-73-f")
  tab.resize(360, 740)
  name_world(tab, "Haven")
  for button in ["System", "Logbook", "Copy link"] { tab.click(button) }
  expect tab.has_text(css("body"), "/?galaxy=quiet&at=nede-lexe-73-f&name=Haven")
  expect not tab.overflows_horizontally(css("[data-kind=error]"))
}
