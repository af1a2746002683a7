import json
import test_tabs { BrowserTab, css, open_tab }
import ./helpers { add_line, changes_in, open_studio, replace_with, set_billing, show_costs, total }
import ./private/sample { sample_project }
import ./rules/price { Price }

with test_tabs

test "README.md's meeting goes as shown" {
  tab = open_tab("/")
  expect total(tab) == "$10,560"
  expect tab.texts(css(".extra:has([aria-label='Stock images']) .outcome"))
    == ["+$495 to your total"]
  tab.click("Stock images")
  expect total(tab) == "$11,055"

  tab.click("Online shop")
  expect tab.texts(css(".preview h3")) == ["Adds", "Drops", "Reprices"]
  expect changes_in(tab, ".preview") == [
    "Multi-page site | +$4,600 | Required by Online shop",
    "Online shop | +$3,800 | ",
    "Photography | +$1,600 | Required by Online shop",
    "One-page site | −$1,800 | Replaced by Multi-page site",
    "Stock images | −$450 | Can't go with Photography",
    "Project management | +$775 | 10% of the work: $1,005 → $1,780",
  ]
  tab.click("Make these changes")
  expect total(tab) == "$19,580"

  tab.click("Finished quote")
  expect tab.texts(css("main :is(th.eyebrow, th strong, td, .grand-total)")).join(" | ")
    == [
      "Included in Standard",
      "Discovery workshop | $1,200.00",
      "Identity system | $5,200.00",
      "Brand guidelines | $1,400.00",
      "Project management | $1,780.00",
      "Chosen extras",
      "Multi-page site | $4,600.00",
      "Online shop | $3,800.00",
      "Photography | $1,600.00",
      "Total $19,580.00",
    ].join(" | ")
  expect tab.texts(css("main .declined li > :first-child"))
    == ["Subscriptions", "Stock images", "Packaging", "Launch film", "Rush delivery"]
}

test "README.md's steps lead from a blank quote to an offer that a client can choose from" {
  tab = open_studio()
  replace_with(tab, "New blank quote")
  tab.click("Edit details")
  tab.type("Client", "Fern & Co")
  tab.click("Save details")
  add_line(tab, "Shoot", "400", entries: [
    ("Private cost (USD)", "250"), ("In Standard", "Included"),
  ])
  add_line(tab, "Album", "100", requires: ["Shoot"])
  set_billing(tab, [("Tax name", "VAT"), ("Tax rate (%)", "20")])
  expect tab.texts(css(".margin:last-child .profit")) == ["$150 · 38%"]

  for step in ["Client view", "Album"] { tab.click(step) }
  expect tab.is_visible("Proposal for Fern & Co") and total(tab) == "$600"
}

// All that a client sees in a meeting: the options, a preview, the finished quote and the paper.
fn meeting(tab: BrowserTab) -> List<Text> {
  var screens: List<Text> = [tab.screen()]
  for step in ["Rush delivery", "Online shop", "Make these changes", "Full", "Finished quote"] {
    tab.click(step)
    screens.push(tab.screen())
  }

  tab.set_printing(true)
  screens.push(tab.screen())
  tab.set_printing(false)
  screens
}

test "the client sees just the same, whatever the costs are" {
  var project = sample_project()
  for line in project.quote.offer.lines { project.costs[line.id] = Price.fixed(777) }
  other = open_tab("/", browser: "other")
  other.store(:local, "project", json.encode(project.saved()))
  expect meeting(other) == meeting(open_tab("/"))

  show_costs(other)
  expect other.is_visible("$777")
}

test "the client sees just the same with no costs, or after the studio has had them open" {
  var project = sample_project()
  project.costs.clear()
  uncosted = open_tab("/", browser: "other")
  uncosted.store(:local, "project", json.encode(project.saved()))

  tab = open_studio()
  for step in ["Edit Logo", "Cancel", "Client view"] { tab.click(step) }
  expect meeting(tab) == meeting(uncosted)
}

test "costs show only after a yes, and are gone after a reload" {
  tab = open_studio()
  expect tab.is_visible("$650")
  tab.reload()
  expect not tab.is_visible("$650")
  tab.click("Studio view")
  expect not tab.is_visible("$650")
  tab.click("Cancel")
  expect not tab.is_visible("$650")
}

// A test's tab has no back/forward cache, so this sends the event that leads to one.
test "the costs are put away when the tab goes to another site, so Back can't show them" {
  tab = open_studio()
  is_editing = each(false, true)
  if is_editing { tab.click("Edit Logo") }
  tab.fire_event(if is_editing { "Save line" } else { "Client view" }, "pagehide")
  expect tab.screen() == open_tab("/", browser: "other").screen()
}

test "printing from the studio view gives the client's printout, even with a line open" {
  client = open_tab("/", browser: "other")
  client.set_printing(true)
  tab = open_studio()
  if each(false, true) { tab.click("Edit Logo") }
  tab.set_printing(true)
  expect tab.is_visible("$10,560.00") and tab.screen() == client.screen()
}

test "nothing is cut off on a phone, a tablet or a laptop" {
  tab = open_tab("/")
  tab.resize(each(360, 900, 1280), 800)
  expect not tab.overflows_horizontally(css("html"))
  tab.click("Finished quote")
  expect not tab.overflows_horizontally(css("html"))
  show_costs(tab)
  expect not tab.overflows_horizontally(css("html"))
  expect not tab.overflows_horizontally(css(".lines"))
}

test "the page survives being used at random" {
  // This is slow, since each run takes 60 steps, many of them in Chromium.
  set_time_limit(180s)
  tab = if each(true, false) { open_studio() } else { open_tab("/") }
  expect tab.run_random_steps(60) succeeds
}
