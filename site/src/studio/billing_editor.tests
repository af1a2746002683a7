import json
import test_tabs { BrowserTab, css, open_tab }
import ../helpers { open_studio, reasons, set_billing, ticked, total }
import ../private/project { Project }
import ../private/sample { sample_project }
import ../rules/billing { Tax }

with test_tabs

fn expect_refused(tab: BrowserTab, reason: Text) {
  expect reasons(tab) == [reason] and tab.stored(:local, "project") is none
  tab.click("Cancel")
}

test "a bad entry is refused with the reason, and saves nothing" {
  set_time_limit(240s)
  tab = open_studio()
  set_billing(tab, [("Off Full (%)", "10")], payments: [("Now", "50"), ("Later", "40")])
  expect_refused(tab, "The payments add up to 90%, and must add up to 100%.")
  set_billing(tab, [], payments: [("Now", "100"), ("Later", "0")])
  expect_refused(tab, "Enter a percentage above 0, up to 100.")
  set_billing(tab, [], payments: [("", "100")])
  expect_refused(tab, "Give payment 1 a name.")
  set_billing(tab, [("Tax rate (%)", "20")])
  expect_refused(tab, "Give the tax a name.")
  set_billing(tab, [("Tax name", "Sales tax"), ("Tax rate (%)", "8.8755")])
  expect_refused(tab, "Enter a plain number such as 0.500, with at most 3 decimal places.")
  set_billing(tab, [("Off Basic (%)", "101")])
  expect_refused(tab, "Enter a percentage from 0 to 100.")
  set_billing(tab, [("Off Basic (%)", "5.125")])
  expect_refused(tab, "Enter a plain number such as 1.50, with at most 2 decimal places.")
  set_billing(tab, [("Discount (USD)", "−5")])
  expect_refused(tab, "A discount can't be below 0.")
}

test "the settings reach another tab, outlast a reload, and are undone as one step" {
  set_time_limit(120s)
  (studio, client) = (open_studio(), open_tab("/"))
  client.click("Packaging")
  set_billing(studio, [("Discount (USD)", "980"), ("Tax name", "VAT"), ("Tax rate (%)", "20")])
  client.reload()
  expect total(client) == "$14,400" and ticked(client) == ["Packaging"]
  studio.click("Undo")
  expect total(client) == "$12,980"
  studio.click("Redo")

  set_billing(studio, [("Tax name", ""), ("Tax rate (%)", "")])
  expect total(client) == "$12,000" and ticked(client) == ["Packaging"]
}

test "there can be six payments, and removing one keeps the others" {
  set_time_limit(120s)
  tab = open_studio()
  set_billing(tab, [], payments: [
    ("A", "50"), ("B", "4"), ("C", "6"), ("D", "10"), ("E", "10"), ("F", "20"),
  ])
  tab.click("Discounts, tax and payments")
  expect tab.is_disabled("Add a payment")
  for step in ["Remove payment 2", "Remove payment 2", "Add a payment"] { tab.click(step) }
  tab.type("Payment 5 name", "G")
  tab.type("Payment 5 (%)", "10")
  tab.press("escape")
  for step in ["Keep editing", "Save settings", "Client view", "Finished quote"] { tab.click(step) }
  expect tab.texts(css("main .payments :is(strong, em)")).join(" ")
    == "A 50% D 10% E 10% F 20% G 10%"
}

test "the form doesn't erase what another tab saved while it was open" {
  set_time_limit(120s)
  (tab, is_heard) = (open_studio(), each(true, false))
  tab.click("Discounts, tax and payments")
  tab.type("Off Standard (%)", "50")
  tab.type("Tax name", "GST")
  tab.type("Tax rate (%)", "10")
  taxed = Project { ..sample_project(), billing: Billing { tax: Tax { name: "VAT", rate: 20 } } }
  tab.store(:local, "project", json.encode(taxed.saved()), is_heard: is_heard)
  tab.click("Save settings")
  expect reasons(tab) == ["Another tab has changed the tax. Cancel, and open this again."]

  tab.type("Tax name", "")
  tab.type("Tax rate (%)", "")
  for step in ["Save settings", "Client view"] { tab.click(step) }
  expect total(tab) == "$6,336"
}
