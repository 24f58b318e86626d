import test_tabs { css }
import ../helpers { heading, number_in, open_still }

with test_tabs

test "the quarters that are shown add up to their region, from the galaxy down to a sector" {
  set_time_limit(5m)

  // Nothing that was chosen earlier gets in the way, whether it's far off or in that very sector.
  tab = open_still(each("/", "/?at=nede-lexe-73", "/?at=tali-soje-5-b"))
  tab.click("Galaxy")
  var count = 1_000_000_000
  for corner in [3, 0, 1, 2, 3, 0, 1, 2, 3, 0, 1, 2] {
    expect number_in(heading(tab)) == count
    quarters = tab.texts(css(".quarters .count")).map(text => number_in(text))
    expect quarters.size == 4 and quarters.sum() == count
    count = quarters[corner]
    tab.click(css(".quarters small", text: corner_names[corner]))
  }

  // In octal, those corners lead to column 5252 and row 4631.
  expect tab.has_text(css(".page"), "Sector Tali Soje · 32 light years across")
  expect number_in(heading(tab)) == count
}

test "a sector lists its six brightest stars, and each opens its card" {
  set_time_limit(2m)
  tab = open_still(address: "/?at=nede-lexe-73")
  tab.click("Back to the region")
  expect heading(tab) == "348 stars"
  expect tab.texts(css(".tiles .tile")) == [
    "Nede Lexe 1 Red giant", "Nede Lexe 2 Blue giant", "Nede Lexe 3 White star",
    "Nede Lexe 4 White star", "Nede Lexe 5 White star", "Nede Lexe 6 Red giant",
  ]
  tab.click(css(".tiles .tile:nth-child(2)"))
  expect heading(tab) == "Nede Lexe 2"
}
