// The client's whole screen on random quotes, against the slow model. Each part of the screen has
// its own examples beside it.
import random
import test_tabs { BrowserTab, css, open_tab }
import ../helpers { amount_in, dollars, load, names_of, price_tag, sum_of, total }
import ../rules/fixtures { drawn_quote, partly_taxed }
import ../rules/line { Level, Line }
import ../rules/model

with test_tabs

// The lines that the client gets, going by the boxes that are ticked.
fn sold_on(tab: BrowserTab, lines: [Line], level: Level) -> List<Line> {
  picked = lines.filter(line => model.role_in(line, level) == :extra and tab.is_checked(line.name))
  model.scope(lines, level, picked.map(line => line.id))
}

test "any quote's levels, cards and summary have the model's figures" {
  set_time_limit(120s)
  var rng = random.new(u32(each(0..40)))
  (tab, quote) = (open_tab("/"), drawn_quote(edit rng))
  load(tab, quote)

  (lines, level) = (quote.offer.lines, quote.choice.level)
  plain = Level.all.map(it => model.scope(lines, it, []))
  expect tab.texts(css(".level [aria-pressed='true']")) == [level.title]
  expect tab.texts(css(".level-price")) == plain.map(scope => dollars(model.total(scope)))
  expect tab.texts(css(".level li")) == plain.flat_map(scope => names_of(scope))
  expect tab.count(css(".level .muted")) == plain.count(scope => scope.is_empty())

  extras = lines.filter(line => model.role_in(line, level) == :extra)
  sold = model.scope(lines, level, quote.choice.picked)
  expect tab.texts(css(".extra strong")) == names_of(extras)
  expect tab.texts(css(".extra .amount")) == extras.map(line => price_tag(line.price))
  expect sold_on(tab, lines, level) == sold

  // A card never asks for another extra than those that its line, or a plain version, names.
  for at, extra in extras {
    required = tab.texts(css(".extra:nth-child({at + 1}) .rule.requires")).join("")
    named = model.required_by(lines, extra)
    expect extras.all(other => named.has(other.id) or not required.contains(other.name))
  }

  base = plain[Int(level)]
  expect tab.texts(css(".base span")) == ["{level.title} level", dollars(model.total(base))]
  expect tab.is_visible("No extras yet.") == (sold == base)
  expect sum_of(tab, ".summary .change .amount") == model.total(sold) - model.total(base)
  expect total(tab) == dollars(model.total(sold))
}

test "any tick or untick does what its card and its preview said, and asks before it moves another line" {
  set_time_limit(120s)
  var rng = random.new(u32(each(0..25)))
  (tab, quote) = (open_tab("/"), drawn_quote(edit rng))
  load(tab, quote)

  (lines, level) = (quote.offer.lines, quote.choice.level)
  for at, extra in lines.filter(line => model.role_in(line, level) == :extra) {
    can_be_had = model.every_valid_pick(lines, level).any(picked => picked.has(extra.id))
    expect tab.is_enabled(extra.name) == can_be_had
    if not can_be_had { continue }

    before = sold_on(tab, lines, level)
    outlook = tab.texts(css(".outcome b"))[at]
    tab.click(extra.name)
    totals = tab.texts(css(".totals .amount"))
    listed = tab.texts(css(".group-adds .name, .group-drops .name"))
    difference = sum_of(tab, ".preview .change .amount")
    if not totals.is_empty() { tab.click("Make these changes") }

    after = sold_on(tab, lines, level)
    (was, now) = (model.total(before), model.total(after))
    moved = after.filter(line => not before.has(line)) + before.filter(line => not after.has(line))
    expect moved.has(extra) and model.can_sell(lines, after) and total(tab) == dollars(now)
    expect before.has(extra) or amount_in(outlook) == now - was
    if moved.size == 1 {
      expect totals.is_empty()
    } else {
      expect totals == [dollars(was), dollars(now)]
      expect listed == names_of(moved) and difference == now - was
    }
  }
}

test "with any discounts and tax, each total is what the client would pay, and the rows add up" {
  set_time_limit(120s)
  var rng = random.new(u32(each(0..20)))
  (tab, drawn) = (open_tab("/"), drawn_quote(edit rng))
  (quote, billing) = (partly_taxed(drawn, edit rng), model.drawn_billing(edit rng))
  load(tab, quote, billing: billing)

  (lines, level) = (quote.offer.lines, quote.choice.level)
  plain = Level.all.map(it => model.figures(lines, it, model.scope(lines, it, []), billing))
  expect tab.texts(css(".level-price")) == plain.map(it => dollars(it.to_pay))
  expect tab.texts(css(".level-note:not(.saving)")).size == plain.count(it => it.tax > 0)
  expect tab.texts(css(".saving"))
    == plain.filter(it => it.level_discount > 0).map(it => "Saves {dollars(it.level_discount)}")

  for at, extra in lines.filter(line => model.role_in(line, level) == :extra) {
    if not tab.is_enabled(extra.name) { continue }

    before = sold_on(tab, lines, level)
    outlook = tab.texts(css(".outcome b"))[at]
    tab.click(extra.name)
    totals = tab.texts(css(".totals .amount"))
    difference = sum_of(tab, ".preview .change .amount")
    if not totals.is_empty() { tab.click("Make these changes") }

    after = sold_on(tab, lines, level)
    was = model.figures(lines, level, before, billing)
    now = model.figures(lines, level, after, billing)
    expect total(tab) == dollars(now.to_pay)
    expect sum_of(tab, ".summary :is(.base, .change) .amount") == now.to_pay
    expect tab.is_visible("Total, including VAT") == (now.tax > 0)
    if not before.has(extra) {
      expect amount_in(outlook) == now.to_pay - was.to_pay
      expect outlook.ends_with("including VAT") == (now.tax != was.tax)
    }

    if lines.count(line => before.has(line) != after.has(line)) == 1 {
      expect totals.is_empty()
    } else {
      expect totals == [dollars(was.to_pay), dollars(now.to_pay)]
      expect difference == now.to_pay - was.to_pay
    }
  }
}
