import test_tabs { css, role }
import ../helpers { open_studio, show_costs }

with test_tabs

// Each field that takes text, after the button that opens its form.
const fields: List<(Text, Text)> = [
  ("Edit Logo", "Name"),
  ("Edit Logo", "Description for the client"),
  ("Edit Logo", "Price (USD)"),
  ("Edit Logo", "Private cost (USD)"),
  ("Edit Logo", "Requires"),
  ("Edit Logo", "Replaces"),
  ("Edit Logo", "Excludes"),
  ("Edit details", "Your studio"),
  ("Edit details", "Client"),
  ("Edit details", "Project"),
  ("Edit details", "Terms on the printout"),
  ("Discounts, tax and payments", "Off Basic (%)"),
  ("Discounts, tax and payments", "Label (optional)"),
  ("Discounts, tax and payments", "Discount (USD)"),
  ("Discounts, tax and payments", "Tax name"),
  ("Discounts, tax and payments", "Tax rate (%)"),
]

test "whatever is typed in a form is saved, or the form says why not" {
  // This is slow, since it opens and sends a form for each of the fields, in Chromium.
  set_time_limit(240s)
  tab = open_studio()

  // The name goes last, since the button that opens the form has it.
  for at, (opener, field) in reverse fields {
    tab.click(opener)
    tab.type(role(:field, field), "{4300 + at}")
    tab.press("tab")
    tab.click(css("dialog form .primary"))
    is_refused = tab.count(css("dialog :is(.alert, .field-error)")) == 1
    expect (tab.stored(:local, "project") else "").contains("{4300 + at}") != is_refused
    if is_refused { tab.click("Cancel") }
  }
}

test "Escape and a reload ask before they lose what's typed, in any field" {
  // This is slow, since it reloads the page for each of the fields, in Chromium.
  set_time_limit(240s)
  tab = open_studio()
  for at, (opener, field) in fields {
    tab.click(opener)
    tab.type(role(:field, field), "4300")
    for key in ["tab", "escape"] { tab.press(key) }
    tab.click("Keep editing")
    tab.reload()
    expect tab.browser_messages().size == at + 1
    show_costs(tab)
  }
}

test "a form that hasn't been changed goes without a question" {
  (tab, opener) = (open_studio(), each("Edit Logo", "Edit details", "Discounts, tax and payments"))
  tab.click(opener)
  tab.press("escape")
  tab.click(opener)
  tab.reload()
  expect tab.browser_messages().is_empty()
}
