import test_tabs { css, open_tab }
import ../helpers { changes_in, ticked, total }

with test_tabs

test "each level shows what it includes, and its price with project management" {
  tab = open_tab("/")
  expect tab.texts(css(".level-price")) == ["$5,940", "$10,560", "$17,820"]
  expect tab.texts(css(".level:first-child li"))
    == ["Discovery workshop", "Logo", "One-page site", "Project management"]
}

test "the chosen level outlasts a reload" {
  tab = open_tab("/")
  expect tab.texts(css(".level.chosen button")) == ["Standard"]
  tab.click("Full")
  tab.reload()
  expect tab.texts(css(".level.chosen button")) == ["Full"]
}

test "each extra shows its price, its rules and what it would do to the total" {
  tab = open_tab("/")
  tab.click("Full")
  expect tab.texts(css(".extra strong"))
    == ["Online shop", "Subscriptions", "Stock images", "Launch film", "Rush delivery"]
  expect tab.texts(css(".extra .amount")) == ["$3,800", "$1,500", "$450", "$2,900", "15%"]
  expect tab.texts(css(".extra .rule")) == [
    "Requires Multi-page site and Photography",
    "Not with Rush delivery",
    "Requires Online shop",
    "Not with Photography",
    "Not with Rush delivery",
    "Not with Online shop or Launch film",
  ]
  expect tab.texts(css(".outcome")) == [
    "+$4,180 to your total",
    "+$5,830 to your total",
    "Can't go with Photography, which Full includes.",
    "+$3,190 to your total",
    "+$2,430 to your total",
  ]
  expect tab.is_disabled("Stock images")
}

test "ticks reprice the percentage lines, and unticking puts them back" {
  tab = open_tab("/")
  tab.click("Stock images")
  tab.click("Rush delivery")
  expect ticked(tab) == ["Stock images", "Rush delivery"]
  expect tab.texts(css(".base .amount")) == ["$10,560"]
  expect changes_in(tab, ".summary") == [
    "Stock images | +$450 | ",
    "Rush delivery | +$1,507.50 | 15% of the work",
    "Project management | +$45 | 10% of the work: $960 → $1,005",
  ]
  expect total(tab) == "$12,562.50"

  tab.click("Stock images")
  tab.click("Rush delivery")
  expect total(tab) == "$10,560" and tab.is_visible("No extras yet.")
}

test "an extra that the next level includes isn't charged again" {
  tab = open_tab("/")
  tab.click("Packaging")
  tab.click("Full")
  expect total(tab) == "$17,820" and ticked(tab).is_empty()
  tab.click("Standard")
  expect total(tab) == "$12,980" and tab.is_checked("Packaging")
}
