// What the client pays, from the studio's form to the paper. Each test begins from the sample.
import test_tabs { BrowserTab, css, open_tab }
import ./helpers {
  add_line, changes_in, click_and_accept, open_studio, opened_with, replace_with, set_billing,
  toggle_tax, total,
}

with test_tabs

// The page saved this, and drew this paper for it, before it had discounts, tax or payments.
const older_quote: Str = embed "golden/before_discounts.json"
const older_paper: Str = embed "golden/before_discounts_paper.txt"

// All that the paper has from the subtotal to the last payment.
fn reckoning(tab: BrowserTab) -> List<Text> {
  tab.click("Finished quote")
  names = tab.texts(css("main :is(.adjustments, .payments) tr:not(:has(.eyebrow)) th"))
  amounts = tab.texts(css("main :is(.adjustments, .payments) td"))
  var rows = List.filled_by(names.size, at => "{names[at]} | {amounts[at]}")
  rows.insert(tab.count(css("main .adjustments tr")), tab.texts(css("main .grand-total"))[0])
  tab.click("Options")
  rows
}

fn choice_margin(tab: BrowserTab) -> List<Text> {
  tab.texts(css(".margin:last-child :is(.price, .cost, .profit)"))
}

// Gives the studio's tab and the client's, with all four things set and Launch film ticked.
fn with_everything_set() -> (BrowserTab, BrowserTab) {
  (studio, client) = (open_studio(), open_tab("/"))
  set_billing(
    studio,
    [
      ("Off Standard (%)", "5"),
      ("Off Full (%)", "10"),
      ("Label (optional)", "Returning client"),
      ("Given as", "Percent"),
      ("Discount (%)", "7.5"),
      ("Tax name", "Sales tax"),
      ("Tax rate (%)", "8.875"),
    ],
    payments: [("On signing", "50"), ("On design approval", "25"), ("On delivery", "25")],
  )
  client.click("Launch film")
  (studio, client)
}

test "a level's discount shows on its card, and an upgrade doesn't change it" {
  set_time_limit(120s)
  tab = open_studio()
  set_billing(tab, [("Off Standard (%)", "5"), ("Off Full (%)", "10")])
  tab.click("Client view")
  expect tab.texts(css(".level-price, .level-note"))
    == ["$5,940", "$10,032", "Saves $528", "$16,038", "Saves $1,782"]
  expect tab.texts(css(".outcome b"))[0] == "+$3,080 to your total"
  click_and_accept(tab, "Multi-page site")
  expect changes_in(tab, ".summary .adjustments")
    == ["Level discount | −$528 | 5% of Standard's $10,560"]
  expect total(tab) == "$13,112"
}

test "discounts, tax and payments reach the cards, the paper and the margin" {
  set_time_limit(120s)
  (studio, client) = with_everything_set()
  expect client.texts(css(".level-price")) == ["$5,982.14", "$10,103.16", "$16,151.77"]
  expect client.count(css(".level-note", text: "Including Sales tax")) == 3
  expect total(client) == "$13,315.79" and client.is_visible("Total, including Sales tax")
  expect reckoning(client) == [
    "Subtotal | $13,750.00",
    "Level discount5% of Standard's $10,560.00 | −$528.00",
    "Returning client7.5% of $13,222.00 | −$991.65",
    "Sales tax8.875% of $12,230.35 | $1,085.44",
    "Total $13,315.79",
    "On signing50% | $6,657.91",
    "On design approval25% | $3,328.94",
    "On delivery25% | $3,328.94",
  ]
  expect choice_margin(studio) == ["$12,230.35", "$7,890", "$4,340.35 · 35%"]

  studio.set_printing(true)
  expect studio.texts(css(".grand-total .amount, .payments td"))
    == ["$13,315.79", "$6,657.91", "$3,328.94", "$3,328.94"]
}

test "a preview has a row for each discount or tax that changes" {
  set_time_limit(120s)
  (_, tab) = with_everything_set()
  expect tab.texts(css(".outcome b"))[1] == "+$9,083.99 to your total, including Sales tax"
  tab.click("Online shop")
  expect tab.texts(css(".group:not(.group-adjusts) .amount"))
    == ["+$4,600", "+$3,800", "+$1,600", "−$1,800", "+$820"]
  expect changes_in(tab, ".group-adjusts") == [
    "Returning client | −$676.50 | $991.65 → $1,668.15",
    "Sales tax | +$740.49 | $1,085.44 → $1,825.93",
  ]
  expect tab.texts(css(".totals .amount")) == ["$13,315.79", "$22,399.78"]
  tab.click("Make these changes")
  expect total(tab) == "$22,399.78"
}

test "an untaxed line lowers the tax but not the margin, and a new client keeps all but their discount" {
  set_time_limit(120s)
  (studio, client) = with_everything_set()
  toggle_tax(studio, "Launch film")
  expect reckoning(client)[3..5] == ["Sales tax8.875% of $9,650.86 | $856.51", "Total $13,086.86"]
  expect choice_margin(studio) == ["$12,230.35", "$7,890", "$4,340.35 · 35%"]
  client.click("Finished quote")
  expect client.texts(css("main th:has(em) strong"))[..2] == ["Project management", "Launch film"]
  expect client.count(css("main em", text: "not taxed")) == 1

  replace_with(studio, "New client, same lines")
  expect client.texts(css("main .grand-total .amount, main .payments strong"))
    == ["$10,922.34", "On signing", "On design approval", "On delivery"]
}

test "an agreed amount takes no more than is left, and only the studio hears of the loss" {
  set_time_limit(120s)
  (studio, client) = (open_studio(), open_tab("/"))
  client.click("Basic")
  set_billing(studio, [("Discount (USD)", "7000"), ("Tax name", "VAT"), ("Tax rate (%)", "20")])
  expect reckoning(client) == [
    "Subtotal | $5,940.00",
    "Agreed discount | −$5,940.00",
    "VAT20% of $0.00 | $0.00",
    "Total $0.00",
  ]
  expect studio.texts(css(".losing"))
    == ["Basic loses money.", "Standard loses money.", "The client's choice loses money."]
  expect not client.screen().contains("loses")

  client.click("Standard")
  expect reckoning(client)[1..]
    == ["Agreed discount | −$7,000.00", "VAT20% of $3,560.00 | $712.00", "Total $4,272.00"]
}

test "a level's discount is never more than the subtotal" {
  set_time_limit(120s)
  tab = open_studio()
  set_billing(tab, [("Off Full (%)", "90")])
  add_line(tab, "Template site", "100", replaces: ["Multi-page site"])
  for step in ["Client view", "Full"] { tab.click(step) }
  expect total(tab) == "$1,782"
  click_and_accept(tab, "Template site")
  expect total(tab) == "$0"
    and reckoning(tab) == [
      "Subtotal | $12,870.00",
      "Level discount90% of Full's $17,820.00, up to the subtotal | −$12,870.00",
      "Total $0.00",
    ]
}

test "a quote from before discounts opens with the same total and paper, and no notice" {
  tab = opened_with(older_quote)
  expect total(tab) == "$15,500" and tab.count(css(".notice")) == 0
  tab.click("Finished quote")
  expect tab.texts(css("main .printout")) == [older_paper.trim()]
}

test "a quote of over a billion is exact to the cent, and fits any screen" {
  set_time_limit(120s)
  tab = open_studio()
  add_line(tab, "Campus", "999999999")
  toggle_tax(tab, "Discovery workshop")
  set_billing(tab, [
    ("Given as", "Percent"),
    ("Discount (%)", "10"),
    ("Tax name", "VAT"),
    ("Tax rate (%)", "20"),
  ])
  for step in ["Client view", "Campus"] { tab.click(step) }
  expect total(tab) == "$1,188,011,187.61"
    and reckoning(tab) == [
      "Subtotal | $1,100,010,558.90",
      "Agreed discount10% of $1,100,010,558.90 | −$110,001,055.89",
      "VAT20% of $990,008,423.01 | $198,001,684.60",
      "Total $1,188,011,187.61",
    ]

  for width in [360, 1280] {
    tab.resize(width, 800)
    for screen in ["Finished quote", "Options"] {
      tab.click(screen)
      expect not tab.overflows_horizontally(css("html"))
    }

    expect not tab.overflows_horizontally(css(".summary"))
  }
}
