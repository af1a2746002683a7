// What a quote comes to.
import ./line { Level, Line }
import ./offer { Offer }
import ./price { Money }
import ./quote { Quote, every_quote_can_be_delivered }

// `work` is the sum of the fixed prices, which is what percentages are taken of.
pub data Bill { included: List<Line>, extras: List<Line>, work: Money, total: Money }

pub fn Bill.of(quote: Quote) -> Bill {
  // Every line of the scope is on the bill as often as it's in the scope, and nothing else is.
  claim is_permutation(result.included + result.extras, quote.scope())
  claim result.work == quote.scope().sum(line => line.price.fixed_part())
  claim result.total == quote.scope().sum(line => line.price.on(result.work))

  // What the level includes is never billed as an extra, and nor is a plainer version of it.
  claim every extra in result.extras { extra.roles.at(quote.level()) == :extra }
  claim every extra in result.extras {
    every line in result.included { not line.replaces.has(extra.id) }
  }

  scope = quote.scope()
  proof every_quote_can_be_delivered(quote)
  work = scope.sum(line => line.price.fixed_part())
  Bill {
    included: scope.filter(line => line.is_included(quote.level())),
    extras: scope.filter(line => not line.is_included(quote.level())),
    work,
    total: scope.sum(line => line.price.on(work)),
  }
}

pub fn level_price(offer: Offer, level: Level) -> Money { Bill.of(Quote.plain(offer, level)).total }

pub proof fn no_line_is_sold_twice(quote: Quote) {
  claim every line in quote.scope() { quote.scope().count(other => other.id == line.id) == 1 }
}

// A client who had ticked something that their level includes pays the same as one who hadn't.
pub proof fn picking_what_is_included_is_free(one: Quote, other: Quote) {
  require identical(one.offer, other.offer) and one.level() == other.level()
  require every line in one.offer.lines {
    line.is_included(one.level())
      or one.choice.picked.has(line.id) == other.choice.picked.has(line.id)
  }

  claim Bill.of(one).total == Bill.of(other).total

  // Both quotes hold the same lines, so their scopes are the same.
  proof filter_same(one.offer.lines, line => one.holds(line), line => other.holds(line))
}
