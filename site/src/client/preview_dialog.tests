import test_tabs { css, open_tab }
import ../helpers {
  add_line, changes_in, click_and_accept, click_without_preview, edit_line, load, open_studio,
  sum_of, ticked, total, with_everything_set,
}
import ../private/sample { sample_project }
import ../rules/billing { Billing, LevelDiscounts, Tax }
import ../rules/fixtures { make_line, quote_of }

with test_tabs

test "a tick that changes other lines is previewed, and waits for a yes" {
  tab = open_tab("/")
  tab.click("Stock images")
  expect tab.texts(css(".extra:nth-child(2) .outcome > *")) == [
    "+$8,525 to your total",
    "Also adds Multi-page site and Photography",
    "Drops One-page site and Stock images",
  ]
  tab.click("Online shop")
  expect tab.is_visible("Add Online shop?")
  expect changes_in(tab, ".group-adds") == [
    "Multi-page site | +$4,600 | Required by Online shop",
    "Online shop | +$3,800 | ",
    "Photography | +$1,600 | Required by Online shop",
  ]
  expect changes_in(tab, ".group-drops") == [
    "One-page site | −$1,800 | Replaced by Multi-page site",
    "Stock images | −$450 | Can't go with Photography",
  ]
  expect changes_in(tab, ".group-reprices")
    == ["Project management | +$775 | 10% of the work: $1,005 → $1,780"]
  expect tab.texts(css(".totals .amount")) == ["$11,055", "$19,580"]

  tab.click("Leave as it is")
  expect not tab.is_checked("Online shop") and total(tab) == "$11,055"

  click_and_accept(tab, "Online shop")
  expect ticked(tab) == ["Multi-page site", "Online shop", "Photography"]
  expect tab.is_checked("Online shop") and total(tab) == "$19,580"
  expect tab.texts(css(".level del")) == ["One-page site"]
  expect tab.texts(css(".with-extras"))
    == ["$14,960 with 3 extras", "$19,580 with 3 extras", "$22,000 with 1 extra"]
}

test "an alternative that's added to get round a conflict says so" {
  tab = open_tab("/")
  lines = [
    make_line(1, role: :included, replaces: [3]),
    make_line(2, excludes: [1]),
    make_line(3, replaces: [1]),
  ]
  load(tab, quote_of(lines))
  tab.click("L2")
  expect changes_in(tab, ".group-adds")
    == ["L2 | +$100 | ", "L3 | +$100 | Stands in for L1, which can't go with L2"]
}

test "an alternative meets a need, however slight it is, so the line that's named isn't brought" {
  tab = open_studio()
  add_line(tab, "Phone snaps", "50", replaces: ["Photography"])
  edit_line(tab, "Photography", replaces: ["Phone snaps"])
  for step in ["Client view", "Phone snaps"] { tab.click(step) }
  expect total(tab) == "$10,615"
  click_and_accept(tab, "Online shop")
  expect ticked(tab) == ["Multi-page site", "Online shop", "Phone snaps"]
  expect total(tab) == "$17,875"
}

test "a need is met by the cheapest upgrade, whatever that requires, unless one is ticked already" {
  tab = open_studio()
  edit_line(tab, "Launch film", entries: [
    ("In Standard", "Not offered"), ("In Full", "Not offered"),
  ])
  add_line(tab, "Studio hire", "5000")
  add_line(tab, "Short film", "100", requires: ["Studio hire"], replaces: ["Launch film"])
  add_line(tab, "Slide show", "200", replaces: ["Launch film"])
  add_line(tab, "Premiere", "300", requires: ["Launch film"])
  tab.click("Client view")

  click_and_accept(tab, "Premiere")
  expect ticked(tab) == ["Studio hire", "Short film", "Premiere"] and total(tab) == "$16,500"
  click_and_accept(tab, "Premiere")
  expect total(tab) == "$10,560"

  for extra in ["Slide show", "Premiere"] { click_without_preview(tab, extra) }
  expect total(tab) == "$11,110"
}

test "a level that would lose an extra asks first" {
  tab = open_tab("/")
  tab.click("Launch film")
  tab.click("Basic")
  expect changes_in(tab, ".group-drops").has("Launch film | −$2,900 | Not part of Basic")
  tab.click("Make these changes")
  expect total(tab) == "$5,940"
}

test "a smaller level asks before it charges for extras that the client never ticked" {
  tab = open_tab("/")
  for step in ["Full", "Online shop", "Standard"] { tab.click(step) }
  expect ticked(tab) == ["Online shop"]
  expect changes_in(tab, ".group-keeps") == [
    "Multi-page site |  | An extra with Standard. Required by Online shop",
    "Photography |  | An extra with Standard. Required by Online shop",
  ]
  tab.click("Make these changes")
  expect ticked(tab) == ["Multi-page site", "Online shop", "Photography"]
  expect total(tab) == "$19,580"
}

test "a change of level is previewed with what it adds, drops, reprices and keeps" {
  tab = open_tab("/")
  for step in ["Stock images", "Packaging", "Full"] { tab.click(step) }
  expect tab.texts(css(".preview h2, .preview h3"))
    == ["Move to Full?", "Adds", "Drops", "Reprices", "Keeps"]
  expect changes_in(tab, ".preview") == [
    "Multi-page site | +$4,600 | Comes with Full",
    "Photography | +$1,600 | Comes with Full",
    "One-page site | −$1,800 | Replaced by Multi-page site",
    "Stock images | −$450 | Can't go with Photography",
    "Project management | +$395 | 10% of the work: $1,225 → $1,620",
    "Packaging |  | Included in Full, so no longer an extra",
  ]
  expect tab.texts(css(".totals .amount")) == ["$13,475", "$17,820"]

  for step in ["Make these changes", "Launch film", "Basic"] { tab.click(step) }
  expect changes_in(tab, ".group-keeps") == ["Packaging |  | An extra with Basic"]
}

test "a preview has a row for each discount or tax that changes" {
  (_, tab) = with_everything_set()
  expect tab.texts(css(".outcome b"))[1] == "+$9,083.99 to your total, including Sales tax"
  tab.click("Online shop")
  expect tab.texts(css(".group:not(.group-adjusts) .amount"))
    == ["+$4,600", "+$3,800", "+$1,600", "−$1,800", "+$820"]
  expect changes_in(tab, ".group-adjusts") == [
    "Returning client | −$676.50 | $991.65 → $1,668.15",
    "Sales tax | +$740.49 | $1,085.44 → $1,825.93",
  ]
  expect tab.texts(css(".totals .amount")) == ["$13,315.79", "$22,399.78"]
  tab.click("Make these changes")
  expect total(tab) == "$22,399.78"
}

fn full_at_half_price() -> Billing {
  Billing { level_discounts: LevelDiscounts { full: 50 }, tax: Tax { name: "VAT", rate: 20 } }
}

test "a change of level lists the change in its discount, but doesn't ask because of that" {
  tab = open_tab("/")
  load(tab, sample_project().quote, billing: full_at_half_price())
  tab.click("Full")
  expect total(tab) == "$10,692"

  for step in ["Launch film", "Basic"] { tab.click(step) }
  expect tab.texts(css(".with-extras"))
    == ["$16,500 with 1 extra, including VAT", "$14,520 with 1 extra, including VAT"]
  expect changes_in(tab, ".group-adjusts")
    == ["Level discount | +$8,910 | $8,910 → $0", "VAT | −$1,232 | $2,420 → $1,188"]
  expect tab.texts(css(".totals > :is(span, strong)"))
    == ["Total, including VAT", "$14,520", "$7,128"]
  expect sum_of(tab, ".preview .change .amount") == -7392
}

test "a preview closes when another tab changes only the discounts or the tax" {
  tab = open_tab("/")
  tab.click("Online shop")
  load(tab, sample_project().quote)
  expect tab.is_visible("Add Online shop?")
  load(tab, sample_project().quote, billing: full_at_half_price())
  expect not tab.is_visible("Add Online shop?")
}

test "two tabs share a quote, and a change in one closes the other's preview" {
  (first, second) = (open_tab("/"), open_tab("/"))
  first.click("Packaging")
  first.click("Online shop")
  expect first.is_visible("Add Online shop?")
  second.click("Launch film")
  expect not first.is_visible("Add Online shop?")
  expect ticked(first) == ["Packaging", "Launch film"] and ticked(second) == ticked(first)
}
