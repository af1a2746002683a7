import json
import test_tabs { BrowserTab, css, open_tab }
import ./helpers { open_studio, show_costs }
import ./private/sample { sample_project }
import ./rules/price { Price }

with test_tabs

// All that a client sees in a meeting: the options, a preview, the finished quote and the paper.
fn meeting(tab: BrowserTab) -> List<Text> {
  var screens: List<Text> = [tab.screen()]
  for step in ["Rush delivery", "Online shop", "Make these changes", "Full", "Finished quote"] {
    tab.click(step)
    screens.push(tab.screen())
  }

  tab.set_printing(true)
  screens.push(tab.screen())
  tab.set_printing(false)
  screens
}

test "the client sees just the same, whatever the costs are" {
  var project = sample_project()
  for line in project.quote.offer.lines { project.costs[line.id] = Price.fixed(777) }
  other = open_tab("/", browser: "other")
  other.store(:local, "project", json.encode(project.saved()))
  expect meeting(other) == meeting(open_tab("/"))

  show_costs(other)
  expect other.is_visible("$777")
}

test "the client sees just the same with no costs, or after the studio has had them open" {
  var project = sample_project()
  project.costs.clear()
  uncosted = open_tab("/", browser: "other")
  uncosted.store(:local, "project", json.encode(project.saved()))

  tab = open_studio()
  for step in ["Edit Logo", "Cancel", "Client view"] { tab.click(step) }
  expect meeting(tab) == meeting(uncosted)
}

test "costs show only after a yes, and are gone after a reload" {
  tab = open_studio()
  expect tab.is_visible("$650")
  tab.reload()
  expect not tab.is_visible("$650")
  tab.click("Studio view")
  expect not tab.is_visible("$650")
  tab.click("Cancel")
  expect not tab.is_visible("$650")
}

// A test's tab has no back/forward cache, so this sends the event that leads to one.
test "the costs are put away when the tab goes to another site, so Back can't show them" {
  tab = open_studio()
  is_editing = each(false, true)
  if is_editing { tab.click("Edit Logo") }
  tab.fire_event(if is_editing { "Save line" } else { "Client view" }, "pagehide")
  expect tab.screen() == open_tab("/", browser: "other").screen()
}

test "printing from the studio view gives the client's printout, even with a line open" {
  client = open_tab("/", browser: "other")
  client.set_printing(true)
  tab = open_studio()
  if each(false, true) { tab.click("Edit Logo") }
  tab.set_printing(true)
  expect tab.is_visible("$10,560.00") and tab.screen() == client.screen()
}

test "nothing is cut off on a phone, a tablet or a laptop" {
  tab = open_tab("/")
  tab.resize(each(360, 900, 1280), 800)
  expect not tab.overflows_horizontally(css("html"))
  tab.click("Finished quote")
  expect not tab.overflows_horizontally(css("html"))
  show_costs(tab)
  expect not tab.overflows_horizontally(css("html"))
  expect not tab.overflows_horizontally(css(".lines"))
}

test "the page survives being used at random" {
  // This is slow, since each run takes 60 steps, many of them in Chromium.
  set_time_limit(180s)
  tab = if each(true, false) { open_studio() } else { open_tab("/") }
  expect tab.run_random_steps(60) succeeds
}
