import random
import test_tabs { css, open_tab, wait }
import ../helpers {
  add_line, click_and_accept, exact_dollars, load, names_of, open_studio, opened_with, price_tag,
  reckoning, set_billing, toggle_tax, total,
}
import ../rules/billing { AgreedDiscount, Billing, LevelDiscounts, Tax }
import ../rules/fixtures { drawn_quote, drawn_sale, make_line, quote_of }
import ../rules/line { Line }
import ../rules/model
import ../rules/price { Money }

with test_tabs

test "the finished quote has the chosen scope, with the declined extras beneath" {
  tab = open_tab("/")
  click_and_accept(tab, "Online shop")
  tab.click("Finished quote")
  expect tab.texts(css("main th.eyebrow, main th strong")) == [
    "Included in Standard",
    "Discovery workshop",
    "Identity system",
    "Brand guidelines",
    "Project management",
    "Chosen extras",
    "Multi-page site",
    "Online shop",
    "Photography",
  ]
  expect tab.texts(css("main td"))
    == ["$1,200.00", "$5,200.00", "$1,400.00", "$1,780.00", "$4,600.00", "$3,800.00", "$1,600.00"]
  expect tab.texts(css("main em")) == ["10% of $17,800.00", "in place of One-page site"]
  expect tab.texts(css("main .grand-total .amount")) == ["$19,580.00"]
  expect tab.texts(css("main .declined li")) == [
    "Subscriptions $1,500",
    "Stock images $450",
    "Packaging $2,200",
    "Launch film $2,900",
    "Rush delivery 15%",
  ]
}

test "an extra that nobody could tick isn't declined, but one that conflicts with a pick is" {
  tab = open_tab("/")
  for step in ["Photography", "Finished quote"] { tab.click(step) }
  expect tab.texts(css("main .declined li")).has("Stock images $450")

  for step in ["Options", "Full", "Finished quote"] { tab.click(step) }
  expect tab.texts(css("main .grand-total .amount")) == ["$17,820.00"]
  expect tab.texts(css("main .declined li"))
    == ["Online shop $3,800", "Subscriptions $1,500", "Launch film $2,900", "Rush delivery 15%"]
}

test "a preview that hasn't been accepted isn't printed" {
  tab = open_tab("/")
  tab.click("Online shop")
  expect tab.is_visible("Add Online shop?") and not tab.is_visible("$10,560.00")
  tab.set_printing(true)
  expect not tab.is_visible("Add Online shop?") and tab.is_visible("$10,560.00")
}

test "the date moves on if the page is left open" {
  tab = open_tab("/")
  tab.click("Finished quote")
  expect tab.texts(css("main .today")) == ["March 1, 2027"]
  wait(24h)
  expect tab.texts(css("main .today")) == ["March 2, 2027"]
}

test "the paper has all of the client's choice, whichever screen is open" {
  tab = open_tab("/")
  for step in ["Basic", "Stock images", "Rush delivery"] { tab.click(step) }
  click_and_accept(tab, "Identity system")
  if each(false, true) { tab.click("Finished quote") }
  tab.set_printing(true)

  expect tab.texts(css("header strong, hgroup > *"))
    == ["Marlow Studio", "Quote for Ostra Coffee Roasters", "A new brand and website"]
  expect tab.texts(css("th.eyebrow, th > *, td")).join(" | ")
    == [
      "Included in Basic",
      "Discovery workshop | A day together on your story, audience and goals. | $1,200.00",
      "One-page site | Who you are and where to find you, in one scroll. | $1,800.00",
      "Project management | 10% of $8,650.00",
      "One contact, a shared plan and a weekly check-in. | $865.00",
      "Chosen extras",
      "Identity system | in place of Logo",
      "Logo, type, color and illustration, as one family. | $5,200.00",
      "Stock images | Thirty licensed pictures, graded to match. | $450.00",
      "Rush delivery | 15% of $8,650.00 | Finished in five weeks in place of ten. | $1,297.50",
    ].join(" | ")
  expect tab.texts(css(".grand-total .amount, .declined h2, .declined li, .terms")) == [
    "$10,812.50",
    "Declined extras, not part of this quote",
    "Multi-page site $4,600",
    "Online shop $3,800",
    "Photography $1,600",
    "Brand guidelines $1,400",
    "Packaging $2,200",
    "Valid for 30 days. Half is due at the start and half on delivery. Prices exclude tax.",
  ]
}

test "any finished quote has the model's lines, charges and declined extras" {
  var rng = random.new(u32(each(0..60)))
  quote = drawn_quote(edit rng)
  tab = open_tab("/")
  load(tab, quote)
  tab.click("Finished quote")

  (lines, level) = (quote.offer.lines, quote.choice.level)
  sold = model.scope(lines, level, quote.choice.picked)
  included = sold.filter(line => model.role_in(line, level) == :included)
  extras = sold.filter(line => model.role_in(line, level) == :extra)
  expect tab.texts(css("main h1")) == ["Untitled project"]
  expect tab.texts(css("main th.eyebrow, main th strong"))
    == under("Included in {level.title}", names_of(included))
      + under("Chosen extras", names_of(extras))
  expect tab.texts(css("main td"))
    == (included + extras).map(line => exact_dollars(model.charge(line.price, sold)))
  expect tab.texts(css("main .grand-total .amount")) == [exact_dollars(model.total(sold))]

  picks = model.every_valid_pick(lines, level)
  declined = lines
    .filter(line => picks.any(picked => picked.has(line.id)))
    .filter(line => model.role_in(line, level) == :extra and not sold.has(line))
    .filter(
      line => not sold.any(other => other.replaces.has(line.id) and not line.replaces.has(other.id))
    )
    .map(line => "{line.name} {price_tag(line.price)}")
  expect tab.texts(css("main .declined h2, main .declined li"))
    == under("Declined extras, not part of this quote", declined)
}

test "the paper leaves out what isn't set, and marks an untaxed line only if there's a tax" {
  quote = quote_of(
    [Line { ..make_line(1, role: :included), is_untaxed: true }, make_line(2)],
    picked: [2],
  )
  tab = open_tab("/")
  tab.click("Finished quote")
  load(tab, quote, billing: Billing {
    level_discounts: LevelDiscounts { full: 10 },
    agreed: AgreedDiscount { label: "Friend", reduction: :percent(0) },
  })

  expect tab.count(css("main :is(.adjustments, .payments, em)")) == 0

  load(tab, quote, billing: Billing { tax: Tax { name: "VAT", rate: 0 } })
  expect tab.texts(css("main :is(th > strong, em, td)")).join(" | ")
    == "L1 | not taxed | $100.00 | L2 | $100.00 | Subtotal | $200.00 | VAT | 0% of $100.00 | $0.00"
}

test "an agreed amount takes no more than is left, and only the studio hears of the loss" {
  (studio, client) = (open_studio(), open_tab("/"))
  client.click("Basic")
  set_billing(studio, [("Discount (USD)", "7000"), ("Tax name", "VAT"), ("Tax rate (%)", "20")])
  expect reckoning(client) == [
    "Subtotal | $5,940.00",
    "Agreed discount | −$5,940.00",
    "VAT20% of $0.00 | $0.00",
    "Total $0.00",
  ]
  expect studio.texts(css(".losing"))
    == ["Basic loses money.", "Standard loses money.", "The client's choice loses money."]
  expect not client.screen().contains("loses")

  client.click("Standard")
  expect reckoning(client)[1..]
    == ["Agreed discount | −$7,000.00", "VAT20% of $3,560.00 | $712.00", "Total $4,272.00"]
}

test "a level's discount is never more than the subtotal" {
  tab = open_studio()
  set_billing(tab, [("Off Full (%)", "90")])
  add_line(tab, "Template site", "100", replaces: ["Multi-page site"])
  for step in ["Client view", "Full"] { tab.click(step) }
  expect total(tab) == "$1,782"
  click_and_accept(tab, "Template site")
  expect total(tab) == "$0"
    and reckoning(tab) == [
      "Subtotal | $12,870.00",
      "Level discount90% of Full's $17,820.00, up to the subtotal | −$12,870.00",
      "Total $0.00",
    ]
}

test "a quote of over a billion is exact to the cent, and fits any screen" {
  tab = open_studio()
  add_line(tab, "Campus", "999999999")
  toggle_tax(tab, "Discovery workshop")
  set_billing(tab, [
    ("Given as", "Percent"),
    ("Discount (%)", "10"),
    ("Tax name", "VAT"),
    ("Tax rate (%)", "20"),
  ])
  for step in ["Client view", "Campus"] { tab.click(step) }
  expect total(tab) == "$1,188,011,187.61"
    and reckoning(tab) == [
      "Subtotal | $1,100,010,558.90",
      "Agreed discount10% of $1,100,010,558.90 | −$110,001,055.89",
      "VAT20% of $990,008,423.01 | $198,001,684.60",
      "Total $1,188,011,187.61",
    ]

  for width in [360, 1280] {
    tab.resize(width, 800)
    for screen in ["Finished quote", "Options"] {
      tab.click(screen)
      expect not tab.overflows_horizontally(css("html"))
    }

    expect not tab.overflows_horizontally(css(".summary"))
  }
}

// The page saved this, and drew this paper for it, before it had discounts, tax or payments.
const older_quote: Str = embed "../golden/before_discounts.json"
const older_paper: Str = embed "../golden/before_discounts_paper.txt"

test "a quote from before discounts opens with the same total and paper, and no notice" {
  tab = opened_with(older_quote)
  expect total(tab) == "$15,500" and tab.count(css(".notice")) == 0
  tab.click("Finished quote")
  expect tab.texts(css("main .printout")) == [older_paper.trim()]
}

fn taken_off(amount: Money) -> Text { exact_dollars(-amount).replace("-", "−") }

test "any finished quote has the model's discounts, tax, total and payments" {
  var rng = random.new(3)
  tab = open_tab("/")
  tab.click("Finished quote")
  for _ in 0..25 {
    (quote, billing) = drawn_sale(edit rng)
    load(tab, quote, billing: billing)

    (lines, level) = (quote.offer.lines, quote.choice.level)
    sold = model.scope(lines, level, quote.choice.picked)
    figures = model.figures(lines, level, sold, billing)
    var rows = List<Text>()
    if billing.level_discounts.at(level) != 0 {
      rows += ["Level discount", taken_off(figures.level_discount)]
    }

    match billing.agreed.reduction {
      :fixed(amount) if amount > 0 =>
        rows += ["Agreed discount", taken_off(figures.agreed_discount)]
      :percent(rate) if rate > 0 => rows += ["Friend", taken_off(figures.agreed_discount)]
      else => {}
    }

    if billing.tax is not none { rows += ["VAT", exact_dollars(figures.tax)] }
    if not rows.is_empty() { rows = ["Subtotal", exact_dollars(model.total(sold))] + rows }
    expect tab.texts(css("main .adjustments :is(strong, td)")) == rows
    expect tab.texts(css("main .grand-total .amount")) == [exact_dollars(figures.to_pay)]
    expect tab.texts(css("main .payments td"))
      == model.installments(billing.schedule.payments, figures.to_pay).map(it => exact_dollars(it))
    expect tab.texts(css("main em")).count(text => text == "not taxed")
      == sold.count(line => line.is_untaxed and billing.tax is not none)
  }
}

// A heading is left out if it has no rows.
fn under(heading: Text, rows: List<Text>) -> List<Text> {
  if rows.is_empty() { [] } else { [heading] + rows }
}
