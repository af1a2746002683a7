import test_tabs { css, open_tab }
import ../helpers { changes_in, click_and_accept, ticked, total }

with test_tabs

test "ticks reprice the percentage lines, and unticking puts them back" {
  tab = open_tab("/")
  tab.click("Stock images")
  tab.click("Rush delivery")
  expect ticked(tab) == ["Stock images", "Rush delivery"]
  expect tab.texts(css(".base .amount")) == ["$10,560"]
  expect changes_in(tab, ".summary") == [
    "Stock images | +$450 | ",
    "Rush delivery | +$1,507.50 | 15% of the work",
    "Project management | +$45 | 10% of the work: $960 → $1,005",
  ]
  expect total(tab) == "$12,562.50"

  tab.click("Stock images")
  tab.click("Rush delivery")
  expect total(tab) == "$10,560" and tab.is_visible("No extras yet.")
}

test "an upgrade isn't said to be required where the plain version would do" {
  tab = open_tab("/")
  for step in ["Basic", "Packaging"] { tab.click(step) }
  click_and_accept(tab, "Identity system")
  expect changes_in(tab, ".summary")[0]
    == "Identity system | +$5,200 | Stands in for Logo, which Packaging requires"
  expect tab.texts(css(".ticked .rule")) == ["Replaces Logo", "Requires Logo"]
}
