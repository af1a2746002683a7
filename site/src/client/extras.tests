import test_tabs { css, open_tab }
import ../helpers { load, ticked, total }
import ../rules/fixtures { make_line, quote_of }

with test_tabs

test "each extra shows its price, its rules and what it would do to the total" {
  tab = open_tab("/")
  tab.click("Full")
  expect tab.texts(css(".extra strong"))
    == ["Online shop", "Subscriptions", "Stock images", "Launch film", "Rush delivery"]
  expect tab.texts(css(".extra .amount")) == ["$3,800", "$1,500", "$450", "$2,900", "15%"]
  expect tab.texts(css(".extra .rule")) == [
    "Requires Multi-page site and Photography",
    "Not with Rush delivery",
    "Requires Online shop",
    "Not with Photography",
    "Not with Rush delivery",
    "Not with Online shop or Launch film",
  ]
  expect tab.texts(css(".outcome > *")) == [
    "+$4,180 to your total",
    "+$5,830 to your total",
    "Also adds Online shop",
    "Can't go with Photography, which Full includes.",
    "+$3,190 to your total",
    "+$2,430 to your total",
  ]
  expect tab.is_disabled("Stock images")
}

test "a card names what it replaces, an upgrade that meets its need, and only rivals on offer" {
  tab = open_tab("/")
  expect tab.texts(css("h1")) == ["A new brand and website"]
  expect tab.texts(css(".extra:first-child .about > :not(.outcome)"))
    == ["Up to eight pages and a journal that you edit yourself.", "Replaces One-page site"]
  tab.click("Packaging")
  expect tab.texts(css(".ticked .rule, .ticked .outcome"))
    == ["Requires Identity system", "On your quote"]
  tab.click("Basic")
  tab.click("Rush delivery")
  expect tab.texts(css(".ticked .rule")) == ["Requires Logo", "Not with Online shop"]
}

test "a card says why it can't be ticked, or that it would lower the total" {
  tab = open_tab("/")
  load(tab, quote_of([
    make_line(0, role: :included, replaces: [1]),
    make_line(1),
    make_line(2, requires: [5]),
    make_line(3, requires: [2]),
    make_line(4, price: :fixed(40), replaces: [0, 1]),
    make_line(5, role: :absent),
  ]))
  expect tab.texts(css(".blocked strong")) == ["L1", "L2", "L3"]
  expect tab.texts(css(".outcome b")) == [
    "Already covered by L0, which Basic includes.",
    "Requires L5, which isn't offered with Basic.",
    "What it requires can't all be had together with Basic.",
    "−$60 to your total",
  ]
}
