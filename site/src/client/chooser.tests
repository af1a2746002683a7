import test_tabs { css, open_tab }
import ../helpers { changes_in, click_and_accept, ticked, total }

with test_tabs

test "each level shows what it includes, and its price with project management" {
  tab = open_tab("/")
  expect tab.texts(css(".level-price")) == ["$5,940", "$10,560", "$17,820"]
  expect tab.texts(css(".level:first-child li"))
    == ["Discovery workshop", "Logo", "One-page site", "Project management"]
}

test "the chosen level outlasts a reload" {
  tab = open_tab("/")
  expect tab.texts(css(".level.chosen button")) == ["Standard"]
  tab.click("Full")
  tab.reload()
  expect tab.texts(css(".level.chosen button")) == ["Full"]
}

test "each extra shows its price, its rules and what it would do to the total" {
  tab = open_tab("/")
  tab.click("Full")
  expect tab.texts(css(".extra strong"))
    == ["Online shop", "Subscriptions", "Stock images", "Launch film", "Rush delivery"]
  expect tab.texts(css(".extra .amount")) == ["$3,800", "$1,500", "$450", "$2,900", "15%"]
  expect tab.texts(css(".extra .rule")) == [
    "Requires Multi-page site and Photography",
    "Not with Rush delivery",
    "Requires Online shop",
    "Not with Photography",
    "Not with Rush delivery",
    "Not with Online shop or Launch film",
  ]
  expect tab.texts(css(".outcome > *")) == [
    "+$4,180 to your total",
    "+$5,830 to your total",
    "Also adds Online shop",
    "Can't go with Photography, which Full includes.",
    "+$3,190 to your total",
    "+$2,430 to your total",
  ]
  expect tab.is_disabled("Stock images")
}

test "ticks reprice the percentage lines, and unticking puts them back" {
  tab = open_tab("/")
  tab.click("Stock images")
  tab.click("Rush delivery")
  expect ticked(tab) == ["Stock images", "Rush delivery"]
  expect tab.texts(css(".base .amount")) == ["$10,560"]
  expect changes_in(tab, ".summary") == [
    "Stock images | +$450 | ",
    "Rush delivery | +$1,507.50 | 15% of the work",
    "Project management | +$45 | 10% of the work: $960 → $1,005",
  ]
  expect total(tab) == "$12,562.50"

  tab.click("Stock images")
  tab.click("Rush delivery")
  expect total(tab) == "$10,560" and tab.is_visible("No extras yet.")
}

test "an extra that the next level includes isn't charged again" {
  tab = open_tab("/")
  tab.click("Packaging")
  tab.click("Full")
  expect total(tab) == "$17,820" and ticked(tab).is_empty()
  tab.click("Standard")
  expect total(tab) == "$12,980" and tab.is_checked("Packaging")
}

test "a tick that changes other lines is previewed, and waits for a yes" {
  tab = open_tab("/")
  tab.click("Stock images")
  expect tab.texts(css(".extra:nth-child(2) .outcome > *")) == [
    "+$8,525 to your total",
    "Also adds Multi-page site and Photography",
    "Drops One-page site and Stock images",
  ]
  tab.click("Online shop")
  expect tab.is_visible("Add Online shop?")
  expect changes_in(tab, ".group-adds") == [
    "Multi-page site | +$4,600 | Required by Online shop",
    "Online shop | +$3,800 | ",
    "Photography | +$1,600 | Required by Online shop",
  ]
  expect changes_in(tab, ".group-drops") == [
    "One-page site | −$1,800 | Replaced by Multi-page site",
    "Stock images | −$450 | Can't go with Photography",
  ]
  expect changes_in(tab, ".group-reprices")
    == ["Project management | +$775 | 10% of the work: $1,005 → $1,780"]
  expect tab.texts(css(".totals .amount")) == ["$11,055", "$19,580"]

  tab.click("Leave as it is")
  expect not tab.is_checked("Online shop") and total(tab) == "$11,055"

  click_and_accept(tab, "Online shop")
  expect ticked(tab) == ["Multi-page site", "Online shop", "Photography"]
  expect tab.is_checked("Online shop") and total(tab) == "$19,580"
  expect tab.texts(css(".level del")) == ["One-page site"]
  expect tab.texts(css(".with-extras"))
    == ["$14,960 with 3 extras", "$19,580 with 3 extras", "$22,000 with 1 extra"]
}

test "unticking what others need is previewed, and Escape leaves it ticked" {
  tab = open_tab("/")
  click_and_accept(tab, "Subscriptions")
  tab.click("Multi-page site")
  expect changes_in(tab, ".group-adds")
    == ["One-page site | +$1,800 | Back in place of its upgrade"]
  expect changes_in(tab, ".group-drops") == [
    "Multi-page site | −$4,600 | ",
    "Online shop | −$3,800 | Requires Multi-page site",
    "Subscriptions | −$1,500 | Requires Online shop",
  ]
  tab.press("escape")
  expect tab.is_checked("Multi-page site") and total(tab) == "$21,230"
}

test "a level that would lose an extra asks first" {
  tab = open_tab("/")
  tab.click("Launch film")
  tab.click("Basic")
  expect changes_in(tab, ".group-drops").has("Launch film | −$2,900 | Not part of Basic")
  tab.click("Make these changes")
  expect total(tab) == "$5,940"
}

test "two tabs share a quote, and a change in one closes the other's preview" {
  (first, second) = (open_tab("/"), open_tab("/"))
  first.click("Packaging")
  first.click("Online shop")
  expect first.is_visible("Add Online shop?")
  second.click("Launch film")
  expect not first.is_visible("Add Online shop?")
  expect ticked(first) == ["Packaging", "Launch film"] and ticked(second) == ticked(first)
}
