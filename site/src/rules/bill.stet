// What a quote's lines come to, before any discount or tax.
import ./line { Level, Line }
import ./offer { Offer, ids_tell_lines_apart, upgrades_cover_what_they_inherit }
import ./price { Money }
import ./quote { Quote, every_quote_can_be_delivered }

// `work` is the sum of the fixed prices, which is what percentages are taken of. `taxed` is the
// part of the subtotal that's for taxed lines.
pub data Bill {
  included: List<Line>,
  extras: List<Line>,
  work: Money,
  taxed: Money,
  subtotal: Money,
}

pub fn Bill.of(quote: Quote) -> Bill {
  // Every line of the scope is on the bill as often as it's in the scope, and nothing else is.
  claim is_permutation(result.included + result.extras, quote.scope())
  claim result.work == quote.scope().sum(line => line.price.fixed_part())
  claim result.subtotal == quote.scope().sum(line => line.price.on(result.work))
  claim 0 <= result.work <= result.subtotal
  claim result.taxed
    == quote.scope().sum(line => if line.is_untaxed { 0 } else { line.price.on(result.work) })
  claim 0 <= result.taxed <= result.subtotal

  // What the level includes is never billed as an extra, and nor is a plainer version of it.
  claim every extra in result.extras { extra.roles.at(quote.level()) == :extra }
  claim every extra in result.extras {
    every line in result.included { not line.replaces.has(extra.id) }
  }

  // No extra is billed unless it's ticked, and none is passed off as included.
  claim every extra in result.extras { quote.choice.picked.has(extra.id) }
  claim every line in result.included { line.roles.at(quote.level()) == :included }

  scope = quote.scope()
  proof every_quote_can_be_delivered(quote)
  work = scope.sum(line => line.price.fixed_part())
  Bill {
    included: scope.filter(line => line.is_included(quote.level())),
    extras: scope.filter(line => not line.is_included(quote.level())),
    work,
    taxed: scope.sum(line => if line.is_untaxed { 0 } else { line.price.on(work) }),
    subtotal: scope.sum(line => line.price.on(work)),
  }
}

pub fn level_subtotal(offer: Offer, level: Level) -> Money {
  spec work = offer.included(level).sum(line => line.price.fixed_part())
  claim result == offer.included(level).sum(line => line.price.on(work))

  Bill.of(Quote.plain(offer, level)).subtotal
}

// No plainer version of an included line is billed, even once that line has been upgraded. But two
// lines that replace each other are alternatives, and either may be had in the other's place.
pub proof fn what_the_level_covers_is_not_billed(quote: Quote, line: Line, extra: Line) {
  require quote.offer.lines.has(line) and line.roles.at(quote.level()) == :included
  require line.replaces.has(extra.id) and not extra.replaces.has(line.id)
  claim not Bill.of(quote).extras.has(extra)

  every_quote_can_be_delivered(quote)
  if quote.scope().first_where(held => held.covers(line.id)) is some(upgrade) {
    upgrades_cover_what_they_inherit(quote.offer, upgrade, line, extra.id)
    if quote.scope().has(extra) {
      ids_tell_lines_apart(quote.offer, upgrade, extra)
      ids_tell_lines_apart(quote.offer, extra, line)
    }
  }

  prove not quote.scope().has(extra)
}

pub proof fn no_line_is_sold_twice(quote: Quote) {
  claim every line in quote.scope() { quote.scope().count(other => other.id == line.id) == 1 }

  prove every line in quote.scope() {
    1
      <= quote.scope().count(other => other.id == line.id)
      <= quote.offer.lines.count(other => other.id == line.id)
  }
}

// A client who had ticked something that their level includes pays the same as one who hadn't.
pub proof fn picking_what_is_included_is_free(one: Quote, other: Quote) {
  require identical(one.offer, other.offer) and one.level() == other.level()
  require every line in one.offer.lines {
    line.is_included(one.level())
      or one.choice.picked.has(line.id) == other.choice.picked.has(line.id)
  }

  claim Bill.of(one).subtotal == Bill.of(other).subtotal
  claim Bill.of(one).taxed == Bill.of(other).taxed

  // Both quotes hold the same lines, so their scopes are the same.
  proof filter_same(one.offer.lines, line => one.holds(line), line => other.holds(line))
}
