// What a form does when another tab changes the quote while it's open.
import json
import test_tabs { css }
import ../helpers { add_line, edit_line, open_studio, reasons, replace_with, table_row, total }
import ../private/project { Project }
import ../private/sample { sample_project }
import ../rules/billing { Billing, Tax }

with test_tabs

// A form, something to type in it, and a button that sends it.
table Use        | opener: Str        | field: Str                   | button: Str {
  saving_line    | "Edit Launch film" | "Description for the client" | "Save line"
  deleting_line  | "Edit Launch film" | "Description for the client" | "Delete line"
  saving_details | "Edit details"     | "Terms on the printout"      | "Save details"
}

test "no form erases what another tab saved while it was open" {
  changes: List<(Text, Text)> = [
    ("Launch film", "Launch party"),
    ("2900.00", "3111.00"),
    ("1980.00", "1777.00"),
    ("Packaging", "Boxes"),
    ("Ostra Coffee Roasters", "Fern and Co"),
  ]
  (was, now) = changes[each(0..changes.size)]
  (tab, use) = (open_studio(), Use.all[each(0..Use.all.size)])
  tab.click(use.opener)
  tab.type(use.field, "Typed here")

  // This tab hasn't yet heard of the other's save.
  tab.store(
    :local,
    "project",
    json.encode(sample_project().saved()).replace(was, now),
    is_heard: false,
  )
  tab.click(use.button)
  saved = tab.stored(:local, "project") else ""
  expect saved.contains(now)

  // The form does its job too, unless it's for the very line that was changed.
  is_done = saved.contains("Typed here") or not saved.contains("Launch")
  expect is_done != (tab.count(css("dialog .alert")) == 1)
  expect is_done == (use == :saving_details or was is "Ostra Coffee Roasters" | "Packaging")
}

test "a form that was left open doesn't overwrite a new line that took its id" {
  (first, second) = (open_studio(), open_studio())
  first.click("Edit Project management")
  for step in ["Edit Project management", "Delete line"] { second.click(step) }
  add_line(second, "Signage", "900")

  first.click("Save line")
  expect table_row(second, "Signage") == "Extra | Extra | Extra | $900 | – | –"
  expect reasons(first) == ["Another tab has changed this line. Cancel, and open it again."]
}

test "a form that was left open doesn't bring back its line, deleted alone or with all the rest" {
  (first, second, is_blank) = (open_studio(), open_studio(), each(false, true))
  first.click("Edit Photography")
  if is_blank {
    replace_with(second, "New blank quote")
  } else {
    for step in ["Edit Photography", "Delete line", "Delete"] { second.click(step) }
  }

  stored = second.stored(:local, "project")

  first.click("Save line")
  for tab in [first, second] {
    expect tab.count(css(".lines [aria-label^='Edit ']")) == if is_blank { 0 } else { 13 }
  }

  expect first.stored(:local, "project") == stored
  expect reasons(first) == ["Another tab has deleted this line, so it can't be saved."]
}

test "deleting a line that another tab has deleted just closes its form" {
  (first, second) = (open_studio(), open_studio())
  first.click("Edit Launch film")
  for step in ["Edit Launch film", "Delete line"] { second.click(step) }
  stored = second.stored(:local, "project")
  expect first.is_visible("Edit line")

  first.click("Delete line")
  expect not first.is_visible("Edit line") and first.count(css(".alert, .toast")) == 0
  expect first.count(css(".lines [aria-label^='Edit ']")) == 13
  expect first.stored(:local, "project") == stored
}

test "a yes doesn't free a line that another tab made depend on it while the question was open" {
  (first, second) = (open_studio(), open_studio())
  for step in ["Edit Logo", "Delete line"] { first.click(step) }
  edit_line(second, "Launch film", requires: ["Logo"])

  first.click("Delete")
  expect reasons(first) == ["Another tab has changed what depends on this line. Try again."]
  first.click("Delete line")
  expect first.is_visible(
    "Packaging and Launch film require it. Identity system is an upgrade of it. The rules that name it will go too."
  )
  first.click("Delete")
  expect table_row(second, "Logo") is none
}

test "the billing form doesn't erase what another tab saved while it was open" {
  (tab, is_heard) = (open_studio(), each(true, false))
  tab.click("Discounts, tax and payments")
  tab.type("Off Standard (%)", "50")
  tab.type("Tax name", "GST")
  tab.type("Tax rate (%)", "10")
  taxed = Project { ..sample_project(), billing: Billing { tax: Tax { name: "VAT", rate: 20 } } }
  tab.store(:local, "project", json.encode(taxed.saved()), is_heard: is_heard)
  tab.click("Save settings")
  expect reasons(tab) == ["Another tab has changed the tax. Cancel, and open this again."]

  tab.type("Tax name", "")
  tab.type("Tax rate (%)", "")
  for step in ["Save settings", "Client view"] { tab.click(step) }
  expect total(tab) == "$6,336"
}
