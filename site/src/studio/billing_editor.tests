import test_tabs { BrowserTab, css, open_tab }
import ../helpers {
  open_studio, reasons, reckoning, replace_with, set_billing, ticked, toggle_tax, total,
  with_everything_set,
}

with test_tabs

fn expect_refused(tab: BrowserTab, reason: Text) {
  expect reasons(tab) == [reason] and tab.stored(:local, "project") is none
  tab.click("Cancel")
}

test "a bad entry is refused with the reason, and saves nothing" {
  // This is slow, since it fills in the form eight times, in Chromium.
  set_time_limit(240s)
  tab = open_studio()
  set_billing(tab, [("Off Full (%)", "10")], payments: [("Now", "50"), ("Later", "40")])
  expect_refused(tab, "The payments add up to 90%, and must add up to 100%.")
  set_billing(tab, [], payments: [("Now", "100"), ("Later", "0")])
  expect_refused(tab, "Enter a percentage above 0, up to 100.")
  set_billing(tab, [], payments: [("", "100")])
  expect_refused(tab, "Give payment 1 a name.")
  set_billing(tab, [("Tax rate (%)", "20")])
  expect_refused(tab, "Give the tax a name.")
  set_billing(tab, [("Tax name", "Sales tax"), ("Tax rate (%)", "8.8755")])
  expect_refused(tab, "Enter a plain number such as 0.500, with at most 3 decimal places.")
  set_billing(tab, [("Off Basic (%)", "101")])
  expect_refused(tab, "Enter a percentage from 0 to 100.")
  set_billing(tab, [("Off Basic (%)", "5.125")])
  expect_refused(tab, "Enter a plain number such as 1.50, with at most 2 decimal places.")
  set_billing(tab, [("Discount (USD)", "−5")])
  expect_refused(tab, "A discount can't be below 0.")
}

fn choice_margin(tab: BrowserTab) -> List<Text> {
  tab.texts(css(".margin:last-child :is(.price, .cost, .profit)"))
}

test "discounts, tax and payments reach the cards, the paper and the margin" {
  (studio, client) = with_everything_set()
  expect client.texts(css(".level-price")) == ["$5,982.14", "$10,103.16", "$16,151.77"]
  expect client.count(css(".level-note", text: "Including Sales tax")) == 3
  expect total(client) == "$13,315.79" and client.is_visible("Total, including Sales tax")
  expect reckoning(client) == [
    "Subtotal | $13,750.00",
    "Level discount5% of Standard's $10,560.00 | −$528.00",
    "Returning client7.5% of $13,222.00 | −$991.65",
    "Sales tax8.875% of $12,230.35 | $1,085.44",
    "Total $13,315.79",
    "On signing50% | $6,657.91",
    "On design approval25% | $3,328.94",
    "On delivery25% | $3,328.94",
  ]
  expect choice_margin(studio) == ["$12,230.35", "$7,890", "$4,340.35 · 35%"]

  studio.set_printing(true)
  expect studio.texts(css(".grand-total .amount, .payments td"))
    == ["$13,315.79", "$6,657.91", "$3,328.94", "$3,328.94"]
}

test "an untaxed line lowers the tax but not the margin, and a new client keeps all but their discount" {
  (studio, client) = with_everything_set()
  toggle_tax(studio, "Launch film")
  expect reckoning(client)[3..5] == ["Sales tax8.875% of $9,650.86 | $856.51", "Total $13,086.86"]
  expect choice_margin(studio) == ["$12,230.35", "$7,890", "$4,340.35 · 35%"]
  client.click("Finished quote")
  expect client.texts(css("main th:has(em) strong"))[..2] == ["Project management", "Launch film"]
  expect client.count(css("main em", text: "not taxed")) == 1

  replace_with(studio, "New client, same lines")
  expect client.texts(css("main .grand-total .amount, main .payments strong"))
    == ["$10,922.34", "On signing", "On design approval", "On delivery"]
}

test "the settings reach another tab, outlast a reload, and are undone as one step" {
  (studio, client) = (open_studio(), open_tab("/"))
  client.click("Packaging")
  set_billing(studio, [("Discount (USD)", "980"), ("Tax name", "VAT"), ("Tax rate (%)", "20")])
  client.reload()
  expect total(client) == "$14,400" and ticked(client) == ["Packaging"]
  studio.click("Undo")
  expect total(client) == "$12,980"
  studio.click("Redo")

  set_billing(studio, [("Tax name", ""), ("Tax rate (%)", "")])
  expect total(client) == "$12,000" and ticked(client) == ["Packaging"]
}

test "there can be six payments, and removing one keeps the others" {
  tab = open_studio()
  set_billing(tab, [], payments: [
    ("A", "50"), ("B", "4"), ("C", "6"), ("D", "10"), ("E", "10"), ("F", "20"),
  ])
  tab.click("Discounts, tax and payments")
  expect tab.is_disabled("Add a payment")
  for step in ["Remove payment 2", "Remove payment 2", "Add a payment"] { tab.click(step) }
  tab.type("Payment 5 name", "G")
  tab.type("Payment 5 (%)", "10")
  tab.press("escape")
  for step in ["Keep editing", "Save settings", "Client view", "Finished quote"] { tab.click(step) }
  expect tab.texts(css("main .payments :is(strong, em)")).join(" ")
    == "A 50% D 10% E 10% F 20% G 10%"
}
