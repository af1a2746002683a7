import test_tabs { css, open_tab }
import ../helpers { open_studio, table_row, ticked, total }

with test_tabs

test "the table has each line's roles, price, cost and margin" {
  tab = open_studio()
  expect table_row(tab, "One-page site")
    == "Included | Included | Not offered | $1,800 | $1,050 | 42%"
  expect table_row(tab, "Launch film") == "Not offered | Extra | Extra | $2,900 | $1,980 | 32%"
  expect table_row(tab, "Rush delivery") == "Extra | Extra | Extra | 15% | 9% | 40%"
}

test "the map has an arc for each rule, between the right rows" {
  tab = open_studio()
  rules = [
    "Identity system replaces Logo",
    "Multi-page site replaces One-page site",
    "Online shop requires Multi-page site",
    "Online shop requires Photography",
    "Subscriptions requires Online shop",
    "Stock images excludes Photography",
    "Brand guidelines requires Identity system",
    "Packaging requires Logo",
    "Rush delivery excludes Online shop",
    "Rush delivery excludes Launch film",
  ]
  expect tab.count(css(".map g")) == rules.size
  for rule in rules { expect tab.count(css("g[aria-label='{rule}']")) == 1 }

  names = tab.texts(css(".map button"))
  expect names.size == 12 and names[0] == "Logo" and names[9] == "Packaging"
  arc = "g[aria-label='Packaging requires Logo']"
  expect tab.attribute(css("{arc} .arc"), "d") == "M9 323 H20 A74 153 0 0 0 20 17 H10"
  expect tab.attribute(css("{arc} .arrow"), "d") == "M94 165 l-4.5 10 h9 z"
}

test "the map picks out a line's rules for the keyboard, just as for the mouse" {
  (mouse, keyboard) = (open_studio(), open_studio())
  for name in mouse.texts(css(".map button")) {
    mouse.hover(css(".map button", text: name))
    keyboard.focus(css(".map button", text: name))
    for tab in [mouse, keyboard] {
      expect tab.count(css(".map g.faded[aria-label*='{name}']")) == 0
      expect tab.count(css(".map g:not(.faded, [aria-label*='{name}'])")) == 0
    }
  }

  keyboard.press("tab")
  expect keyboard.count(css(".map g.faded")) == 0
}

test "the studio is told of an extra that nobody can pick, until that's mended" {
  tab = open_studio()
  expect tab.texts(css(".dead-end"))
    == ["Stock images can't be picked in Full. Can't go with Photography, which Full includes."]
  tab.click(css(".map button", text: "Stock images"))
  tab.type("In Full", "Not offered")
  tab.click("Save line")
  expect tab.count(css(".dead-end")) == 0
}

test "new details reach the printout" {
  tab = open_studio()
  tab.click("Edit details")
  tab.type("Client", "Fern & Co")
  tab.type("Currency", "EUR")
  tab.type("Terms on the printout", "Payable in May.")
  tab.press("escape")
  tab.click("Keep editing")
  tab.click("Save details")
  tab.click("Client view")
  expect total(tab) == "€10,560"
  tab.click("Finished quote")
  expect tab.is_visible("Quote for Fern & Co") and tab.is_visible("Payable in May.")
  expect tab.texts(css("main .grand-total .amount")) == ["€10,560.00"]
}

test "lines can be put in another order, and the client keeps their choice" {
  tab = open_studio()
  open_tab("/").click("Packaging")
  tab.click("Reorder")
  tab.focus(css(".order li:first-child button"))
  for key in ["space", "down", "down", "space"] { tab.press(key) }
  tab.click("Done")
  tab.click("Client view")
  expect tab.texts(css(".level:first-child li"))
    == ["Logo", "Discovery workshop", "One-page site", "Project management"]
  expect ticked(tab) == ["Packaging"]
}
