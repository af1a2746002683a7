// What becomes of a quote when the client ticks an extra, unticks one or picks another level.
import ./line { Level, Line, LineId }
import ./offer { Offer }
import ./quote { Choice, Quote }
import ./search { Search, are_among }

pub type Wish = add(LineId) | drop(LineId) | move_to(Level)

// Returns none if the wish is for an extra that no quote at this level can have.
pub fn grant(quote: Quote, wish: Wish) -> Quote? {
  match wish {
    :add(id) => with_extra(quote, id)
    :drop(id) => keep_what_fits(quote.offer, quote.choice.without(id), [])
    :move_to(level) => at_level(quote, level)
  }
}

// The client's choice under an offer that the studio has changed. It may lose extras, but it never
// gains one that the client didn't pick.
pub fn under_offer(quote: Quote, offer: Offer) -> Quote {
  // A saved pick may name nothing that the level offers, and mustn't come to life with a new line.
  offered = quote.offer.included(quote.level()) + quote.offer.extras(quote.level())
  picked = quote.choice.picked.filter(id => offered.any(line => line.id == id))
  keep_what_fits(offer, Choice { ..quote.choice, picked }, [])
}

fn with_extra(quote: Quote, id: LineId) -> Quote? {
  level = quote.level()
  extras = quote.offer.extras(level)
  extra = try extras.first_where(line => line.id == id)
  needed = try Search(quote.offer, quote.choice, extras).scope_with([extra])

  choice = Choice { level, picked: [id] + quote.choice.without(id).picked }
  keep_what_fits(quote.offer, choice, needed.map(line => line.id))
}

// An extra may need a line that the old level included and the new one doesn't, which is then
// added.
fn at_level(quote: Quote, level: Level) -> Quote {
  addable = quote.offer.extras(level).map(line => line.id)
  keep_what_fits(quote.offer, Choice { ..quote.choice, level }, addable)
}

// Keeps each picked extra that can go with those before it. The newest pick comes first, so it wins
// a conflict. No extra is added to save another unless it's `addable`.
fn keep_what_fits(offer: Offer, choice: Choice, addable: [LineId]) -> Quote {
  (level, picked) = (choice.level, choice.picked)
  extras = offer.extras(level).filter(line => picked.has(line.id) or addable.has(line.id))
  search = Search(offer, choice, extras)
  wanted = picked.filter_map(id => extras.first_where(line => line.id == id))
  kept = widest_scope(search, wanted).filter(line => line.is_extra(level)).map(line => line.id)

  included = offer.included(level).map(line => line.id)
  still_picked = picked.filter(id => kept.has(id) or included.has(id))
  Quote.checked(offer, Choice {
    level,
    picked: still_picked + kept.filter(id => not picked.has(id)),
  }) else panic("the search only finds scopes that fit together")
}

fn widest_scope(search: Search, wanted: [Line]) -> List<Line> {
  proved require are_among(wanted, search.pool)

  if search.scope_with(wanted) is some(scope) { return scope }

  var kept = List<Line>()
  for line in wanted {
    invariant are_among(kept, search.pool)

    kept.push(line)
    if search.scope_with(kept) is none { _ = kept.pop() }
  }

  search.scope_with(kept) else panic("a level with no extras always fits together")
}
