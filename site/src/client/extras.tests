import test_tabs { BrowserTab, css, open_tab }
import ../helpers {
  add_line, changes_in, click_and_accept, load, open_studio, open_with_two_shoots, ticked, total,
}
import ../rules/fixtures { make_line, quote_of }

with test_tabs

test "each extra shows its price, its rules and what it would do to the total" {
  tab = open_tab("/")
  tab.click("Full")
  expect tab.texts(css(".extra strong"))
    == ["Online shop", "Subscriptions", "Stock images", "Launch film", "Rush delivery"]
  expect tab.texts(css(".extra .amount")) == ["$3,800", "$1,500", "$450", "$2,900", "15%"]
  expect tab.texts(css(".extra .rule")) == [
    "Requires Multi-page site and Photography",
    "Not with Rush delivery",
    "Requires Online shop",
    "Not with Photography",
    "Not with Rush delivery",
    "Not with Online shop or Launch film",
  ]
  expect tab.texts(css(".outcome > *")) == [
    "+$4,180 to your total",
    "+$5,830 to your total",
    "Also adds Online shop",
    "Can't go with Photography, which Full includes.",
    "+$3,190 to your total",
    "+$2,430 to your total",
  ]
  expect tab.is_disabled("Stock images")
}

test "a card names what it replaces, an upgrade that meets its need, and only rivals on offer" {
  tab = open_tab("/")
  expect tab.texts(css("h1")) == ["A new brand and website"]
  expect tab.texts(css(".extra:first-child .about > :not(.outcome)"))
    == ["Up to eight pages and a journal that you edit yourself.", "Replaces One-page site"]
  tab.click("Packaging")
  expect tab.texts(css(".ticked .rule, .ticked .outcome"))
    == ["Requires Identity system", "On your quote"]
  tab.click("Basic")
  tab.click("Rush delivery")
  expect tab.texts(css(".ticked .rule")) == ["Requires Logo", "Not with Online shop"]
}

test "a card says why it can't be ticked, or that it would lower the total" {
  tab = open_tab("/")
  load(tab, quote_of([
    make_line(0, role: :included, replaces: [1]),
    make_line(1),
    make_line(2, requires: [5]),
    make_line(3, requires: [2]),
    make_line(4, price: :fixed(40), replaces: [0, 1]),
    make_line(5, role: :absent),
  ]))
  expect tab.texts(css(".blocked strong")) == ["L1", "L2", "L3"]
  expect tab.texts(css(".outcome b")) == [
    "Already covered by L0, which Basic includes.",
    "Requires L5, which isn't offered with Basic.",
    "What it requires can't all be had together with Basic.",
    "−$60 to your total",
  ]
}

// The rules on the card of the last extra.
fn last_rules(tab: BrowserTab) -> List<Text> { tab.texts(css(".extra:last-child .rule")) }

test "an upgrade brings what its plain version requires, and drops what that excludes" {
  tab = open_studio()
  add_line(tab, "Shop Pro", "6000", replaces: ["Online shop"])
  tab.click("Client view")
  tab.click("Rush delivery")
  expect total(tab) == "$12,000"
  expect last_rules(tab) == [
    "Requires Multi-page site and Photography",
    "Replaces Online shop",
    "Not with Rush delivery",
  ]
  expect tab.texts(css(".ticked .rule")) == ["Not with Online shop, Launch film, or Shop Pro"]

  tab.click("Shop Pro")
  expect changes_in(tab, ".group-adds") == [
    "Multi-page site | +$4,600 | Required by Shop Pro",
    "Photography | +$1,600 | Required by Shop Pro",
    "Shop Pro | +$6,000 | ",
  ]
  expect changes_in(tab, ".group-drops") == [
    "One-page site | −$1,800 | Replaced by Multi-page site",
    "Rush delivery | −$1,440 | Can't go with Shop Pro",
  ]
  tab.click("Make these changes")
  expect total(tab) == "$22,000"
}

test "an upgrade of Photography doesn't let Stock images in" {
  tab = open_studio()
  add_line(tab, "Studio shoot", "3000", replaces: ["Photography"])
  expect tab.texts(css(".dead-end"))
    == ["Stock images can't be picked in Full. Can't go with Photography, which Full includes."]
  for step in ["Client view", "Full"] { tab.click(step) }
  expect tab.is_disabled("Stock images")
}

test "an upgrade of two lines that exclude each other doesn't conflict with itself" {
  tab = open_studio()
  add_line(tab, "Image bundle", "1900", replaces: ["Photography", "Stock images"])
  for step in ["Client view", "Full"] { tab.click(step) }
  click_and_accept(tab, "Image bundle")
  expect total(tab) == "$18,150"
  expect last_rules(tab) == ["Replaces Stock images and Photography"]
}

test "ticking a second upgrade of one line previews dropping the first, which is then declined" {
  tab = open_with_two_shoots()
  for step in ["Client view", "Full"] { tab.click(step) }
  expect tab.is_disabled("Stock images")
  click_and_accept(tab, "Studio shoot")
  expect total(tab) == "$19,360"

  tab.click("Location shoot")
  expect changes_in(tab, ".group-drops")
    == ["Studio shoot | −$3,000 | Can't go with Location shoot, which also replaces Photography"]
  tab.click("Make these changes")
  expect total(tab) == "$19,910"
  expect last_rules(tab) == ["Replaces Photography", "Not with Stock images or Studio shoot"]
  tab.click("Finished quote")
  expect tab.texts(css("main .declined li")).has("Studio shoot $3,000")
}
