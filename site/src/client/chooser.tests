import random
import test_tabs { BrowserTab, css, open_tab }
import ../helpers {
  changes_in, click_and_accept, dollars, load, names_of, price_tag, ticked, total,
}
import ../private/sample { sample_project }
import ../rules/billing { Billing, LevelDiscounts, Tax }
import ../rules/fixtures { drawn_quote, make_line, partly_taxed, quote_of, services }
import ../rules/line { Level, Line }
import ../rules/model
import ../rules/price { Money }

with test_tabs

test "each level shows what it includes, and its price with project management" {
  tab = open_tab("/")
  expect tab.texts(css(".level-price")) == ["$5,940", "$10,560", "$17,820"]
  expect tab.texts(css(".level:first-child li"))
    == ["Discovery workshop", "Logo", "One-page site", "Project management"]
}

test "the chosen level outlasts a reload" {
  tab = open_tab("/")
  expect tab.texts(css(".level.chosen button")) == ["Standard"]
  tab.click("Full")
  tab.reload()
  expect tab.texts(css(".level.chosen button")) == ["Full"]
}

test "each extra shows its price, its rules and what it would do to the total" {
  tab = open_tab("/")
  tab.click("Full")
  expect tab.texts(css(".extra strong"))
    == ["Online shop", "Subscriptions", "Stock images", "Launch film", "Rush delivery"]
  expect tab.texts(css(".extra .amount")) == ["$3,800", "$1,500", "$450", "$2,900", "15%"]
  expect tab.texts(css(".extra .rule")) == [
    "Requires Multi-page site and Photography",
    "Not with Rush delivery",
    "Requires Online shop",
    "Not with Photography",
    "Not with Rush delivery",
    "Not with Online shop or Launch film",
  ]
  expect tab.texts(css(".outcome > *")) == [
    "+$4,180 to your total",
    "+$5,830 to your total",
    "Also adds Online shop",
    "Can't go with Photography, which Full includes.",
    "+$3,190 to your total",
    "+$2,430 to your total",
  ]
  expect tab.is_disabled("Stock images")
}

test "ticks reprice the percentage lines, and unticking puts them back" {
  tab = open_tab("/")
  tab.click("Stock images")
  tab.click("Rush delivery")
  expect ticked(tab) == ["Stock images", "Rush delivery"]
  expect tab.texts(css(".base .amount")) == ["$10,560"]
  expect changes_in(tab, ".summary") == [
    "Stock images | +$450 | ",
    "Rush delivery | +$1,507.50 | 15% of the work",
    "Project management | +$45 | 10% of the work: $960 → $1,005",
  ]
  expect total(tab) == "$12,562.50"

  tab.click("Stock images")
  tab.click("Rush delivery")
  expect total(tab) == "$10,560" and tab.is_visible("No extras yet.")
}

test "an extra that the next level includes isn't charged again" {
  tab = open_tab("/")
  tab.click("Packaging")
  tab.click("Full")
  expect total(tab) == "$17,820" and ticked(tab).is_empty()
  tab.click("Standard")
  expect total(tab) == "$12,980" and tab.is_checked("Packaging")
}

test "a tick that changes other lines is previewed, and waits for a yes" {
  tab = open_tab("/")
  tab.click("Stock images")
  expect tab.texts(css(".extra:nth-child(2) .outcome > *")) == [
    "+$8,525 to your total",
    "Also adds Multi-page site and Photography",
    "Drops One-page site and Stock images",
  ]
  tab.click("Online shop")
  expect tab.is_visible("Add Online shop?")
  expect changes_in(tab, ".group-adds") == [
    "Multi-page site | +$4,600 | Required by Online shop",
    "Online shop | +$3,800 | ",
    "Photography | +$1,600 | Required by Online shop",
  ]
  expect changes_in(tab, ".group-drops") == [
    "One-page site | −$1,800 | Replaced by Multi-page site",
    "Stock images | −$450 | Can't go with Photography",
  ]
  expect changes_in(tab, ".group-reprices")
    == ["Project management | +$775 | 10% of the work: $1,005 → $1,780"]
  expect tab.texts(css(".totals .amount")) == ["$11,055", "$19,580"]

  tab.click("Leave as it is")
  expect not tab.is_checked("Online shop") and total(tab) == "$11,055"

  click_and_accept(tab, "Online shop")
  expect ticked(tab) == ["Multi-page site", "Online shop", "Photography"]
  expect tab.is_checked("Online shop") and total(tab) == "$19,580"
  expect tab.texts(css(".level del")) == ["One-page site"]
  expect tab.texts(css(".with-extras"))
    == ["$14,960 with 3 extras", "$19,580 with 3 extras", "$22,000 with 1 extra"]
}

test "unticking what others need is previewed, and Escape leaves it ticked" {
  tab = open_tab("/")
  click_and_accept(tab, "Subscriptions")
  tab.click("Multi-page site")
  expect tab.texts(css(".preview h2, .preview h3"))
    == ["Drop Multi-page site?", "Adds", "Drops", "Reprices"]
  expect changes_in(tab, ".group-adds")
    == ["One-page site | +$1,800 | Back in place of its upgrade"]
  expect changes_in(tab, ".group-drops") == [
    "Multi-page site | −$4,600 | ",
    "Online shop | −$3,800 | Requires Multi-page site",
    "Subscriptions | −$1,500 | Requires Online shop",
    "Photography | −$1,600 | Came with Subscriptions",
  ]
  tab.press("escape")
  expect tab.is_checked("Multi-page site") and total(tab) == "$21,230"
}

test "a level that would lose an extra asks first" {
  tab = open_tab("/")
  tab.click("Launch film")
  tab.click("Basic")
  expect changes_in(tab, ".group-drops").has("Launch film | −$2,900 | Not part of Basic")
  tab.click("Make these changes")
  expect total(tab) == "$5,940"
}

test "a smaller level asks before it charges for extras that the client never ticked" {
  tab = open_tab("/")
  for step in ["Full", "Online shop", "Standard"] { tab.click(step) }
  expect ticked(tab) == ["Online shop"]
  expect changes_in(tab, ".group-keeps") == [
    "Multi-page site |  | An extra with Standard. Required by Online shop",
    "Photography |  | An extra with Standard. Required by Online shop",
  ]
  tab.click("Make these changes")
  expect ticked(tab) == ["Multi-page site", "Online shop", "Photography"]
  expect total(tab) == "$19,580"
}

test "two tabs share a quote, and a change in one closes the other's preview" {
  (first, second) = (open_tab("/"), open_tab("/"))
  first.click("Packaging")
  first.click("Online shop")
  expect first.is_visible("Add Online shop?")
  second.click("Launch film")
  expect not first.is_visible("Add Online shop?")
  expect ticked(first) == ["Packaging", "Launch film"] and ticked(second) == ticked(first)
}

test "a change of level is previewed with what it adds, drops, reprices and keeps" {
  tab = open_tab("/")
  for step in ["Stock images", "Packaging", "Full"] { tab.click(step) }
  expect tab.texts(css(".preview h2, .preview h3"))
    == ["Move to Full?", "Adds", "Drops", "Reprices", "Keeps"]
  expect changes_in(tab, ".preview") == [
    "Multi-page site | +$4,600 | Comes with Full",
    "Photography | +$1,600 | Comes with Full",
    "One-page site | −$1,800 | Replaced by Multi-page site",
    "Stock images | −$450 | Can't go with Photography",
    "Project management | +$395 | 10% of the work: $1,225 → $1,620",
    "Packaging |  | Included in Full, so no longer an extra",
  ]
  expect tab.texts(css(".totals .amount")) == ["$13,475", "$17,820"]

  for step in ["Make these changes", "Launch film", "Basic"] { tab.click(step) }
  expect changes_in(tab, ".group-keeps") == ["Packaging |  | An extra with Basic"]
}

test "a card names what it replaces, an upgrade that meets its need, and only rivals on offer" {
  tab = open_tab("/")
  expect tab.texts(css("h1")) == ["A new brand and website"]
  expect tab.texts(css(".extra:first-child .about > :not(.outcome)"))
    == ["Up to eight pages and a journal that you edit yourself.", "Replaces One-page site"]
  tab.click("Packaging")
  expect tab.texts(css(".ticked .rule, .ticked .outcome"))
    == ["Requires Identity system", "On your quote"]
  tab.click("Basic")
  tab.click("Rush delivery")
  expect tab.texts(css(".ticked .rule")) == ["Requires Logo", "Not with Online shop"]
}

test "a card says why it can't be ticked, or that it would lower the total" {
  tab = open_tab("/")
  load(tab, quote_of([
    make_line(0, role: :included, replaces: [1]),
    make_line(1),
    make_line(2, requires: [5]),
    make_line(3, requires: [2]),
    make_line(4, price: :fixed(40), replaces: [0, 1]),
    make_line(5, role: :absent),
  ]))
  expect tab.texts(css(".blocked strong")) == ["L1", "L2", "L3"]
  expect tab.texts(css(".outcome b")) == [
    "Already covered by L0, which Basic includes.",
    "Requires L5, which isn't offered with Basic.",
    "What it requires can't all be had together with Basic.",
    "−$60 to your total",
  ]
}

test "an upgrade isn't said to be required where the plain version would do" {
  tab = open_tab("/")
  for step in ["Basic", "Packaging"] { tab.click(step) }
  click_and_accept(tab, "Identity system")
  expect changes_in(tab, ".summary")[0]
    == "Identity system | +$5,200 | Stands in for Logo, which Packaging requires"
  expect tab.texts(css(".ticked .rule")) == ["Replaces Logo", "Requires Logo"]
}

test "an alternative that's added to get round a conflict says so" {
  tab = open_tab("/")
  lines = [
    make_line(1, role: :included, replaces: [3]),
    make_line(2, excludes: [1]),
    make_line(3, replaces: [1]),
  ]
  load(tab, quote_of(lines))
  tab.click("L2")
  expect changes_in(tab, ".group-adds")
    == ["L2 | +$100 | ", "L3 | +$100 | Stands in for L1, which can't go with L2"]
}

// Reads the amount that a text begins with, such as "−$1,800". No amount is drawn for zero.
fn amount_in(text: Str) -> Money {
  if text.is_empty() { return 0 }
  figure = text.cut(' ').0.replace("$", "").replace(",", "").replace("+", "").replace("−", "-")
  Money.read(figure) else panic("the text should begin with an amount")
}

fn sum_of(tab: BrowserTab, selector: Str) -> Money {
  tab.texts(css(selector)).sum(text => amount_in(text))
}

// The lines that the client gets, going by the boxes that are ticked.
fn sold_on(tab: BrowserTab, lines: [Line], level: Level) -> List<Line> {
  picked = lines.filter(line => model.role_in(line, level) == :extra and tab.is_checked(line.name))
  model.scope(lines, level, picked.map(line => line.id))
}

test "any quote's levels, cards and summary have the model's figures" {
  set_time_limit(120s)
  var rng = random.new(u32(each(0..40)))
  (tab, quote) = (open_tab("/"), drawn_quote(edit rng))
  load(tab, quote)

  (lines, level) = (quote.offer.lines, quote.choice.level)
  plain = Level.all.map(it => model.scope(lines, it, []))
  expect tab.texts(css(".level [aria-pressed='true']")) == [level.title]
  expect tab.texts(css(".level-price")) == plain.map(scope => dollars(model.total(scope)))
  expect tab.texts(css(".level li")) == plain.flat_map(scope => names_of(scope))
  expect tab.count(css(".level .muted")) == plain.count(scope => scope.is_empty())

  extras = lines.filter(line => model.role_in(line, level) == :extra)
  sold = model.scope(lines, level, quote.choice.picked)
  expect tab.texts(css(".extra strong")) == names_of(extras)
  expect tab.texts(css(".extra .amount")) == extras.map(line => price_tag(line.price))
  expect sold_on(tab, lines, level) == sold

  // A card never asks for another extra than those that its line, or a plain version, names.
  for at, extra in extras {
    required = tab.texts(css(".extra:nth-child({at + 1}) .rule.requires")).join("")
    named = model.required_by(lines, extra)
    expect extras.all(other => named.has(other.id) or not required.contains(other.name))
  }

  base = plain[Int(level)]
  expect tab.texts(css(".base span")) == ["{level.title} level", dollars(model.total(base))]
  expect tab.is_visible("No extras yet.") == (sold == base)
  expect sum_of(tab, ".summary .change .amount") == model.total(sold) - model.total(base)
  expect total(tab) == dollars(model.total(sold))
}

test "any tick or untick does what its card and its preview said, and asks before it moves another line" {
  set_time_limit(120s)
  var rng = random.new(u32(each(0..25)))
  (tab, quote) = (open_tab("/"), drawn_quote(edit rng))
  load(tab, quote)

  (lines, level) = (quote.offer.lines, quote.choice.level)
  for at, extra in lines.filter(line => model.role_in(line, level) == :extra) {
    can_be_had = model.every_valid_pick(lines, level).any(picked => picked.has(extra.id))
    expect tab.is_enabled(extra.name) == can_be_had
    if not can_be_had { continue }

    before = sold_on(tab, lines, level)
    outlook = tab.texts(css(".outcome b"))[at]
    tab.click(extra.name)
    totals = tab.texts(css(".totals .amount"))
    listed = tab.texts(css(".group-adds .name, .group-drops .name"))
    difference = sum_of(tab, ".preview .change .amount")
    if not totals.is_empty() { tab.click("Make these changes") }

    after = sold_on(tab, lines, level)
    (was, now) = (model.total(before), model.total(after))
    moved = after.filter(line => not before.has(line)) + before.filter(line => not after.has(line))
    expect moved.has(extra) and model.can_sell(lines, after) and total(tab) == dollars(now)
    expect before.has(extra) or amount_in(outlook) == now - was
    if moved.size == 1 {
      expect totals.is_empty()
    } else {
      expect totals == [dollars(was), dollars(now)]
      expect listed == names_of(moved) and difference == now - was
    }
  }
}

test "with any discounts and tax, each total is what the client would pay, and the rows add up" {
  set_time_limit(120s)
  var rng = random.new(u32(each(0..20)))
  (tab, drawn) = (open_tab("/"), drawn_quote(edit rng))
  (quote, billing) = (partly_taxed(drawn, edit rng), model.drawn_billing(edit rng))
  load(tab, quote, billing: billing)

  (lines, level) = (quote.offer.lines, quote.choice.level)
  plain = Level.all.map(it => model.figures(lines, it, model.scope(lines, it, []), billing))
  expect tab.texts(css(".level-price")) == plain.map(it => dollars(it.to_pay))
  expect tab.texts(css(".level-note:not(.saving)")).size == plain.count(it => it.tax > 0)
  expect tab.texts(css(".saving"))
    == plain.filter(it => it.level_discount > 0).map(it => "Saves {dollars(it.level_discount)}")

  for at, extra in lines.filter(line => model.role_in(line, level) == :extra) {
    if not tab.is_enabled(extra.name) { continue }

    before = sold_on(tab, lines, level)
    outlook = tab.texts(css(".outcome b"))[at]
    tab.click(extra.name)
    totals = tab.texts(css(".totals .amount"))
    difference = sum_of(tab, ".preview .change .amount")
    if not totals.is_empty() { tab.click("Make these changes") }

    after = sold_on(tab, lines, level)
    was = model.figures(lines, level, before, billing)
    now = model.figures(lines, level, after, billing)
    expect total(tab) == dollars(now.to_pay)
    expect sum_of(tab, ".summary :is(.base, .change) .amount") == now.to_pay
    expect tab.is_visible("Total, including VAT") == (now.tax > 0)
    if not before.has(extra) {
      expect amount_in(outlook) == now.to_pay - was.to_pay
      expect outlook.ends_with("including VAT") == (now.tax != was.tax)
    }

    if lines.count(line => before.has(line) != after.has(line)) == 1 {
      expect totals.is_empty()
    } else {
      expect totals == [dollars(was.to_pay), dollars(now.to_pay)]
      expect difference == now.to_pay - was.to_pay
    }
  }
}

fn full_at_half_price() -> Billing {
  Billing { level_discounts: LevelDiscounts { full: 50 }, tax: Tax { name: "VAT", rate: 20 } }
}

test "a change of level lists the change in its discount, but doesn't ask because of that" {
  tab = open_tab("/")
  load(tab, sample_project().quote, billing: full_at_half_price())
  tab.click("Full")
  expect total(tab) == "$10,692"

  for step in ["Launch film", "Basic"] { tab.click(step) }
  expect tab.texts(css(".with-extras"))
    == ["$16,500 with 1 extra, including VAT", "$14,520 with 1 extra, including VAT"]
  expect changes_in(tab, ".group-adjusts")
    == ["Level discount | +$8,910 | $8,910 → $0", "VAT | −$1,232 | $2,420 → $1,188"]
  expect tab.texts(css(".totals > :is(span, strong)"))
    == ["Total, including VAT", "$14,520", "$7,128"]
  expect sum_of(tab, ".preview .change .amount") == -7392
}

test "a preview closes when another tab changes only the discounts or the tax" {
  tab = open_tab("/")
  tab.click("Online shop")
  load(tab, sample_project().quote)
  expect tab.is_visible("Add Online shop?")
  load(tab, sample_project().quote, billing: full_at_half_price())
  expect not tab.is_visible("Add Online shop?")
}

test "an offer of 53 lines keeps up with ticks, a reload and a move that drops an add-on" {
  tab = open_tab("/")
  load(tab, quote_of(services(13, [:fixed(200), :fixed(300)]), level: :standard))
  tab.click("Add-on 13")
  for number in 1..13 { tab.click("Add-on {number}") }
  tab.reload()
  expect total(tab) == "$2,050"

  tab.click("Basic")
  expect changes_in(tab, ".group-drops").has("Add-on 13 | −$50 | Requires Service 13")
  tab.click("Make these changes")
  expect ticked(tab).size == 24 and total(tab) == "$1,800"
}
