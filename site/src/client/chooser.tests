// The client's whole screen against the slow model, on random quotes with and without discounts and
// tax. Each part of the screen has its own examples beside it.
import random
import test_tabs { BrowserTab, css, open_tab }
import ../helpers { amount_in, dollars, load, names_of, price_tag, sum_of, total }
import ../rules/fixtures { drawn_sale }
import ../rules/line { Level, Line }
import ../rules/model

with test_tabs

// The lines that the client gets, going by the boxes that are ticked.
fn sold_on(tab: BrowserTab, lines: [Line], level: Level) -> List<Line> {
  picked = lines.filter(line => model.role_in(line, level) == :extra and tab.is_checked(line.name))
  model.scope(lines, level, picked.map(line => line.id))
}

test "any quote's levels, cards and summary have the model's figures" {
  var rng = random.new(u32(each(0..40)))
  (quote, billing) = drawn_sale(edit rng, is_adjusted: each(false, true))
  tab = open_tab("/")
  load(tab, quote, billing: billing)

  (lines, level) = (quote.offer.lines, quote.choice.level)
  plain = Level.all.map(it => model.scope(lines, it, []))
  prices = Level.all.map(it => model.figures(lines, it, plain[Int(it)], billing))
  expect tab.texts(css(".level [aria-pressed='true']")) == [level.title]
  expect tab.texts(css(".level-price")) == prices.map(it => dollars(it.to_pay))
  expect tab.count(css(".level-note:not(.saving)")) == prices.count(it => it.tax > 0)
  expect tab.texts(css(".saving"))
    == prices.filter(it => it.level_discount > 0).map(it => "Saves {dollars(it.level_discount)}")
  expect tab.texts(css(".level li")) == plain.flat_map(scope => names_of(scope))
  expect tab.count(css(".level .muted")) == plain.count(scope => scope.is_empty())

  extras = lines.filter(line => model.role_in(line, level) == :extra)
  sold = model.scope(lines, level, quote.choice.picked)
  expect tab.texts(css(".extra strong")) == names_of(extras)
  expect tab.texts(css(".extra .amount")) == extras.map(line => price_tag(line.price))
  expect sold_on(tab, lines, level) == sold

  // A card never asks for another extra than those that its line, or a plain version, names.
  for at, extra in extras {
    required = tab.texts(css(".extra:nth-child({at + 1}) .rule.requires")).join("")
    named = model.required_by(lines, extra)
    expect extras.all(other => named.has(other.id) or not required.contains(other.name))
  }

  (base, to_pay) = (plain[Int(level)], model.figures(lines, level, sold, billing).to_pay)
  expect tab.texts(css(".base span")) == ["{level.title} level", dollars(model.total(base))]
  expect tab.is_visible("No extras yet.") == (sold == base)
  expect sum_of(tab, ".summary .change .amount") == to_pay - model.total(base)
  expect total(tab) == dollars(to_pay)
}

test "any tick or untick does what its card and its preview said, and asks before it moves another line" {
  var rng = random.new(u32(each(0..25)))
  (quote, billing) = drawn_sale(edit rng, is_adjusted: each(false, true))
  tab = open_tab("/")
  load(tab, quote, billing: billing)

  (lines, level) = (quote.offer.lines, quote.choice.level)
  for at, extra in lines.filter(line => model.role_in(line, level) == :extra) {
    can_be_had = model.every_valid_pick(lines, level).any(picked => picked.has(extra.id))
    expect tab.is_enabled(extra.name) == can_be_had
    if not can_be_had { continue }

    before = sold_on(tab, lines, level)
    outlook = tab.texts(css(".outcome b"))[at]
    tab.click(extra.name)
    totals = tab.texts(css(".totals .amount"))
    listed = tab.texts(css(".group-adds .name, .group-drops .name"))
    difference = sum_of(tab, ".preview .change .amount")
    if not totals.is_empty() { tab.click("Make these changes") }

    after = sold_on(tab, lines, level)
    was = model.figures(lines, level, before, billing)
    now = model.figures(lines, level, after, billing)
    moved = after.filter(line => not before.has(line)) + before.filter(line => not after.has(line))
    expect moved.has(extra) and model.can_sell(lines, after) and total(tab) == dollars(now.to_pay)
    expect sum_of(tab, ".summary :is(.base, .change) .amount") == now.to_pay
    expect tab.is_visible("Total, including VAT") == (now.tax > 0)
    if not before.has(extra) {
      expect amount_in(outlook) == now.to_pay - was.to_pay
      expect outlook.ends_with("including VAT") == (now.tax != was.tax)
    }

    if moved.size == 1 {
      expect totals.is_empty()
    } else {
      expect totals == [dollars(was.to_pay), dollars(now.to_pay)]
      expect listed == names_of(moved) and difference == now.to_pay - was.to_pay
    }
  }
}
