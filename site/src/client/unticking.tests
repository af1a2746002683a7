// What an untick takes back, as the client sees it. Each test begins from the sample, in Standard.
import test_tabs { BrowserTab, css, open_tab }
import ../helpers {
  add_line, changes_in, click_and_accept, click_without_preview, edit_line, open_copy, open_studio,
  opened_with, set_billing, ticked, toggle_tax, total,
}

with test_tabs

// The page saved this, with Online shop ticked, before it kept track of what was brought.
const older_quote: Str = embed "../golden/shop_19580.json"

fn with_shop() -> BrowserTab {
  tab = open_tab("/")
  click_and_accept(tab, "Online shop")
  tab
}

// Unticks the extra, and returns the lines that its preview drops. It accepts any preview.
fn untick(tab: BrowserTab, name: Str) -> List<Text> {
  expect tab.is_checked(name)
  tab.click(name)
  drops = changes_in(tab, ".group-drops")
  if tab.is_visible("Drop {name}?") { tab.click("Make these changes") }
  drops
}

const shop_and_what_it_brought: List<Text> = [
  "Multi-page site | −$4,600 | Came with Online shop",
  "Online shop | −$3,800 | ",
  "Photography | −$1,600 | Came with Online shop",
]

test "an untick previews taking back what the tick brought, and waits for a yes" {
  tab = with_shop()
  expect total(tab) == "$19,580"
  tab.click("Online shop")
  expect changes_in(tab, ".group-drops") == shop_and_what_it_brought
  expect changes_in(tab, ".group-adds")
    == ["One-page site | +$1,800 | Back in place of its upgrade"]
  tab.click("Leave as it is")
  expect total(tab) == "$19,580" and tab.is_checked("Online shop")

  click_and_accept(tab, "Online shop")
  expect total(tab) == "$10,560" and ticked(tab).is_empty()
}

test "unticking what others need is previewed, and Escape leaves it ticked" {
  tab = open_tab("/")
  click_and_accept(tab, "Subscriptions")
  tab.click("Multi-page site")
  expect tab.texts(css(".preview h2, .preview h3"))
    == ["Drop Multi-page site?", "Adds", "Drops", "Reprices"]
  expect changes_in(tab, ".group-adds")
    == ["One-page site | +$1,800 | Back in place of its upgrade"]
  expect changes_in(tab, ".group-drops") == [
    "Multi-page site | −$4,600 | ",
    "Online shop | −$3,800 | Requires Multi-page site",
    "Subscriptions | −$1,500 | Requires Online shop",
    "Photography | −$1,600 | Came with Subscriptions",
  ]
  tab.press("escape")
  expect tab.is_checked("Multi-page site") and total(tab) == "$21,230"
}

test "the client's own extras stay, whether they were ticked before or after" {
  tab = open_tab("/")
  tab.click("Photography")
  click_and_accept(tab, "Online shop")
  tab.click("Packaging")
  expect untick(tab, "Online shop")
    == ["Multi-page site | −$4,600 | Came with Online shop", "Online shop | −$3,800 | "]
  expect ticked(tab) == ["Photography", "Packaging"] and total(tab) == "$14,740"
}

test "what came through others names the ticked extra, unless it goes for another reason" {
  tab = open_tab("/")
  click_and_accept(tab, "Subscriptions")
  expect total(tab) == "$21,230"
  expect untick(tab, "Subscriptions") == [
    "Multi-page site | −$4,600 | Came with Subscriptions",
    "Online shop | −$3,800 | Came with Subscriptions",
    "Subscriptions | −$1,500 | ",
    "Photography | −$1,600 | Came with Subscriptions",
  ]
  expect total(tab) == "$10,560"

  click_and_accept(tab, "Subscriptions")
  expect untick(tab, "Photography") == [
    "Multi-page site | −$4,600 | Came with Subscriptions",
    "Online shop | −$3,800 | Requires Photography",
    "Subscriptions | −$1,500 | Requires Online shop",
    "Photography | −$1,600 | ",
  ]
  expect total(tab) == "$10,560"
}

test "an extra stays brought through a later tick, another level and a reload" {
  tab = with_shop()
  tab.click("Subscriptions")
  expect untick(tab, "Subscriptions") == [] and total(tab) == "$19,580"
  for level in ["Full", "Standard"] { tab.click(level) }
  tab.reload()
  expect untick(tab, "Online shop") == shop_and_what_it_brought and total(tab) == "$10,560"
}

test "what a change of level brought goes too" {
  tab = open_tab("/")
  for step in ["Full", "Online shop"] { tab.click(step) }
  click_and_accept(tab, "Standard")
  expect total(tab) == "$19,580"
  expect untick(tab, "Online shop") == shop_and_what_it_brought and total(tab) == "$10,560"
}

test "the preview's rows add up with tax, what the tick dropped stays off, and undo keeps track" {
  tab = open_studio()
  set_billing(tab, [("Tax name", "VAT"), ("Tax rate (%)", "20")])
  for step in ["Client view", "Stock images"] { tab.click(step) }
  click_and_accept(tab, "Online shop")
  tab.click("Online shop")
  expect tab.texts(css(".totals .amount")) == ["$23,496", "$12,672"]
  expect tab.texts(css(".preview .change .amount"))
    == ["+$1,800", "−$4,600", "−$3,800", "−$1,600", "−$820", "−$1,804"]
  tab.click("Make these changes")
  expect total(tab) == "$12,672" and ticked(tab).is_empty()

  tab.click("Undo")
  expect total(tab) == "$23,496"
  expect untick(tab, "Online shop") == shop_and_what_it_brought and total(tab) == "$12,672"
}

test "what an extra brought is the client's own once another tick has dropped it" {
  tab = with_shop()
  click_and_accept(tab, "Rush delivery")
  expect ticked(tab) == ["Multi-page site", "Photography", "Rush delivery"]
  expect total(tab) == "$17,500"
  click_and_accept(tab, "Online shop")
  expect untick(tab, "Online shop") == [] and total(tab) == "$15,400"
}

test "what an extra brought is the client's own once a smaller level has dropped it" {
  tab = open_tab("/")
  click_and_accept(tab, "Subscriptions")
  expect total(tab) == "$21,230"
  click_and_accept(tab, "Basic")
  expect total(tab) == "$14,960"
  tab.click("Standard")
  expect total(tab) == "$19,580"

  click_without_preview(tab, "Online shop")
  expect ticked(tab) == ["Multi-page site", "Photography"] and total(tab) == "$15,400"
}

test "in a quote that was saved before, every extra is the client's own" {
  tab = opened_with(older_quote)
  expect total(tab) == "$19,580" and tab.count(css(".notice")) == 0
  expect untick(tab, "Online shop") == [] and total(tab) == "$15,400"
}

test "an extra stays brought in another tab, and through the studio's edits and a saved copy" {
  (client, studio) = (with_shop(), open_studio())
  toggle_tax(studio, "Photography")
  for step in ["File", "Save a copy, with costs"] { studio.click(step) }

  expect untick(client, "Online shop") == shop_and_what_it_brought
  open_copy(studio, studio.downloads()[0].body)
  studio.click("Client view")
  expect untick(studio, "Online shop") == shop_and_what_it_brought and total(client) == "$10,560"
}

test "an untick at a level that includes what it brought keeps that off the smaller level" {
  tab = with_shop()
  tab.click("Full")
  expect untick(tab, "Online shop") == [] and total(tab) == "$17,820"
  tab.click("Standard")
  expect total(tab) == "$10,560"
}

test "a brought upgrade gives way to the included line, which the client's own extra can use" {
  tab = open_tab("/")
  tab.click("Basic")
  click_and_accept(tab, "Brand guidelines")
  tab.click("Packaging")
  expect untick(tab, "Brand guidelines")
    == ["Identity system | −$5,200 | Came with Brand guidelines", "Brand guidelines | −$1,400 | "]
  expect ticked(tab) == ["Packaging"] and total(tab) == "$8,360"
}

test "what a level includes is forgotten when a tick there drops the extra that brought it" {
  (tab, has_own_photos) = (open_tab("/"), each(false, true))
  if has_own_photos { tab.click("Photography") }
  click_and_accept(tab, "Online shop")
  tab.click("Full")
  click_and_accept(tab, "Rush delivery")
  expect total(tab) == "$20,250"

  tab.click("Standard")
  if has_own_photos {
    expect ticked(tab) == ["Photography", "Rush delivery"] and total(tab) == "$14,000"
  } else {
    expect ticked(tab) == ["Rush delivery"] and total(tab) == "$12,000"
  }
}

test "what was already the client's own before the move is still billed on the way back" {
  tab = with_shop()
  click_and_accept(tab, "Rush delivery")
  for level in ["Full", "Standard"] { tab.click(level) }
  expect total(tab) == "$17,500"
}

test "a forgotten line is previewed and brought again for another extra that needs it" {
  tab = open_studio()
  add_line(tab, "Lookbook", "500", requires: ["Photography"])
  tab.click("Client view")
  click_and_accept(tab, "Online shop")
  for step in ["Full", "Lookbook"] { tab.click(step) }
  click_and_accept(tab, "Rush delivery")

  tab.click("Standard")
  expect changes_in(tab, ".group-keeps")
    == ["Photography |  | An extra with Standard. Required by Lookbook"]
  tab.click("Make these changes")
  expect total(tab) == "$14,625"
  expect untick(tab, "Lookbook")
    == ["Photography | −$1,600 | Came with Lookbook", "Lookbook | −$500 | "]
  expect total(tab) == "$12,000"
}

test "what a level includes is forgotten when the move to it drops the extra that brought it" {
  tab = open_studio()
  edit_line(tab, "Online shop", entries: [("In Full", "Not offered")])
  tab.click("Client view")
  for step in ["Online shop", "Full"] { click_and_accept(tab, step) }
  tab.click("Standard")
  expect total(tab) == "$10,560" and ticked(tab).is_empty()
}
