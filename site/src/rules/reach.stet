// Whether an extra can be had at a level, and why not. It's within reach if some quote at that
// level has it, whatever the client would have to give up. That decides which cards can be ticked,
// which extras the paper lists as declined, and which the studio is warned of.
import ./fitting { has_extra, has_same_offer_and_level, quote_for }
import ./line { Level, Line, LineId, are_among, is_covered }
import ./offer { Offer }
import ./quote { Quote }
import ./search { Search, can_sell_any_quote }

// No choice of extras at this level could have this one.
pub spec fn is_out_of_reach(quote: Quote, id: LineId) -> Bool {
  every other: Quote {
    not (has_same_offer_and_level(other, quote) and has_extra(other, id))
  }
}

fn is_within_reach(quote: Quote, id: LineId) -> Bool {
  claim result == not is_out_of_reach(quote, id)

  needed_for(quote, id) is not none
}

// A quote with just this extra and what has to go with it.
pub fn needed_for(quote: Quote, id: LineId) -> Quote? {
  claim if result is some(least) {
    has_same_offer_and_level(least, quote) and has_extra(least, id)
  }

  claim if result is none { is_out_of_reach(quote, id) }

  extras = quote.offer.extras(quote.level())
  extra = try extras.first_where(line => line.id == id)
  search = Search(quote.offer, quote.choice, extras.map(line => line.id))
  prove are_among(extras, search.pool)
  prove every line in quote.offer.lines {
    if line.id == id { line == extra }
  }

  prove every other: Quote {
    if has_same_offer_and_level(other, quote) and has_extra(other, id) {
      search.can_sell(other.scope()) and are_among([extra], other.scope())
    }
  } by {
    can_sell_any_quote(search, other)
  }

  quote_for(quote.offer, quote.choice, try search.scope_with([extra]))
}

// The extras that the client goes without, though they could have had them.
pub fn declined(quote: Quote) -> List<Line> {
  claim every line: Line {
    result.has(line) == (quote.unchosen().has(line) and not is_out_of_reach(quote, line.id))
  }

  quote.unchosen().filter(line => is_within_reach(quote, line.id))
}

// Why an extra is out of reach. The texts are lines' names.
pub type Obstacle = covered_by(Text) | conflicts_with(Text) | needs(Text) | tangled

pub fn obstacle_to(extra: Line, quote: Quote) -> Obstacle {
  included = quote.offer.included(quote.level())
  if included.first_where(line => line.covers(extra.id)) is some(upgrade) {
    return :covered_by(upgrade.name)
  }

  if included.first_where(line => extra.is_blocked_by(line, quote.level())) is some(rival) {
    return :conflicts_with(rival.name)
  }

  offered = included + quote.offer.extras(quote.level())
  missing = quote.offer.names(extra.needs.filter(id => not is_covered(id, offered)))
  if missing.first() is some(name) { :needs(name) } else { :tangled }
}

pub fn Obstacle.message(self, level: Level) -> Text {
  match self {
    :covered_by(name) => "Already covered by {name}, which {level.title} includes."
    :conflicts_with(name) => "Can't go with {name}, which {level.title} includes."
    :needs(name) => "Requires {name}, which isn't offered with {level.title}."
    :tangled => "What it requires can't all be had together with {level.title}."
  }
}

// An extra that a level lists, but that its rules let no client pick.
pub data DeadEnd { extra: Text, level: Level, reason: Text }

pub fn dead_ends(offer: Offer) -> List<DeadEnd> {
  var found = List<DeadEnd>()
  for level in Level.all {
    quote = Quote.plain(offer, level)
    for extra in offer.extras(level) {
      if is_within_reach(quote, extra.id) { continue }
      found.push(DeadEnd {
        extra: extra.name,
        level,
        reason: obstacle_to(extra, quote).message(level),
      })
    }
  }

  found
}
