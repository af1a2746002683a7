// Turns the search's scopes into quotes, keeping as many of the client's picks as will fit. It
// leaves the notes on what's brought alone, and bringing.stet's `refit` brings them up to date.
import ./line { Line, LineId, are_among }
import ./offer { Offer }
import ./quote { Choice, Quote, is_sellable, what_is_sellable_is_accepted }
import ./search { Search, can_sell_any_quote }

// No quote has all of this one's extras and some more of those that were picked, but no others.
pub spec fn has_all_it_can(quote: Quote, choice: Choice) -> Bool {
  every other: Quote {
    if has_same_offer_and_level(other, quote)
        and are_among(quote.extras(), other.extras())
        and other.extras().all(extra => quote.extras().has(extra) or choice.picked.has(extra.id)) {
      are_among(other.extras(), quote.extras())
    }
  }
}

pub spec fn has_same_offer_and_level(other: Quote, quote: Quote) -> Bool {
  other.offer == quote.offer and other.level() == quote.level()
}

pub spec fn has_extra(quote: Quote, id: LineId) -> Bool {
  any extra in quote.extras() { extra.id == id }
}

// Keeps each picked extra that can go with those before it. The newest pick comes first, so it wins
// a conflict. No extra is added to save another unless it's `addable`.
pub fn keep_what_fits(offer: Offer, choice: Choice, addable: [LineId]) -> Quote {
  // This claim is all that it promises.
  claim result.offer == offer and is_best_fit(result, choice, addable)

  // These two only serve the proofs about what's brought.
  claim every id in result.choice.picked { choice.picked.has(id) or addable.has(id) }
  claim remembers_as_before(result, choice)

  search = Search(offer, choice, addable)
  wanted = picked_extras(offer, choice)
  scope = widest_scope(search, wanted)
  quote = quote_for(offer, choice, scope)
  prove every other: Quote {
    if has_same_offer_and_level(other, quote) and uses_only(other, choice.picked, addable) {
      search.can_sell(other.scope()) and are_among(other.extras(), other.scope())
    }
  } by {
    can_sell_any_quote(search, other)
  }

  prove uses_only(quote, choice.picked, addable)
  prove keeps_newest_pick(quote, choice, addable)
  prove keeps_every_pick_if_all_fit(quote, choice, addable)
  prove has_all_it_can(quote, choice)
  quote
}

// The quote is at the choice's level, has no extra that it may not, and loses no pick needlessly.
pub spec fn is_best_fit(quote: Quote, choice: Choice, addable: [LineId]) -> Bool {
  quote.level() == choice.level
    and uses_only(quote, choice.picked, addable)
    and has_all_it_can(quote, choice)
    and keeps_newest_pick(quote, choice, addable)
    and keeps_every_pick_if_all_fit(quote, choice, addable)
}

// The quote has the newest pick, if any that's made of the picked and `addable` extras does.
spec fn keeps_newest_pick(quote: Quote, choice: Choice, addable: [LineId]) -> Bool {
  every other: Quote {
    if choice.picked.size > 0
        and has_same_offer_and_level(other, quote)
        and uses_only(other, choice.picked, addable)
        and has_extra(other, choice.picked[0]) {
      has_extra(quote, choice.picked[0])
    }
  }
}

// Likewise for all of the picks together.
spec fn keeps_every_pick_if_all_fit(quote: Quote, choice: Choice, addable: [LineId]) -> Bool {
  every other: Quote {
    if has_same_offer_and_level(other, quote)
        and uses_only(other, choice.picked, addable)
        and has_every_pick(other, choice) {
      has_every_pick(quote, choice)
    }
  }
}

spec fn has_every_pick(quote: Quote, choice: Choice) -> Bool {
  every line in quote.offer.lines {
    if line.is_extra(choice.level) and choice.picked.has(line.id) { quote.extras().has(line) }
  }
}

pub spec fn uses_only(quote: Quote, picked: [LineId], addable: [LineId]) -> Bool {
  every extra in quote.extras() { picked.has(extra.id) or addable.has(extra.id) }
}

// The ticks of the level's own lines are as they were, and so are the notes on what's brought.
spec fn remembers_as_before(quote: Quote, choice: Choice) -> Bool {
  quote.choice.brought == choice.brought and every id: LineId {
    if quote.includes(id) { quote.choice.picked.has(id) == choice.picked.has(id) }
  }
}

// The newest pick comes first.
fn picked_extras(offer: Offer, choice: Choice) -> List<Line> {
  claim every line: Line {
    result.has(line)
      == (offer.lines.has(line) and line.is_extra(choice.level) and choice.picked.has(line.id))
  }

  claim every line in result {
    if line.id == choice.picked[0] { result[0] == line }
  }

  extras = offer.extras(choice.level)
  prove every line in extras { extras.first_where(other => other.id == line.id) == line }
  var found = List<Line>()
  for at, id in choice.picked {
    invariant every line: Line {
      found.has(line) == (extras.has(line) and choice.picked[..at].has(line.id))
    }

    invariant every line in found {
      if line.id == choice.picked[0] { found[0] == line }
    }

    if extras.first_where(line => line.id == id) is some(extra) { found.push(extra) }
  }

  found
}

// The quote that sells this scope. The picks keep their order, and any new ones go last.
pub fn quote_for(offer: Offer, choice: Choice, scope: [Line]) -> Quote {
  proved require is_sellable(scope, offer, choice.level)
  claim never panics
  claim result.offer == offer and result.level() == choice.level
  claim every line: Line {
    result.extras().has(line) == (scope.has(line) and line.is_extra(choice.level))
  }

  claim remembers_as_before(result, choice)
  claim every id in result.choice.picked {
    choice.picked.has(id) or any extra in result.extras() { extra.id == id }
  }

  (level, picked) = (choice.level, choice.picked)
  kept = scope.filter(line => line.is_extra(level)).map(line => line.id)
  included = offer.included(level).map(line => line.id)
  still_picked = picked.filter(id => kept.has(id) or included.has(id))
  now_picked = still_picked + kept.filter(id => not picked.has(id))

  prove every line in offer.lines {
    if line.is_extra(level) { not included.has(line.id) }
  }

  prove every line in offer.lines {
    if line.is_extra(level) { kept.has(line.id) == scope.has(line) }
  }

  prove every line in offer.lines {
    if line.is_extra(level) { now_picked.has(line.id) == scope.has(line) }
  }

  prove every line in offer.lines {
    if line.is_included(level) { not kept.has(line.id) }
  }

  prove every id in kept {
    any line in scope { line.is_extra(level) and line.id == id }
  }

  selling = Choice { ..choice, picked: now_picked }
  proof what_is_sellable_is_accepted(scope, offer, selling)
  quote = Quote.checked(offer, selling) else panic("the search only finds scopes that fit together")
  prove every id: LineId {
    if quote.includes(id) { selling.picked.has(id) == picked.has(id) }
  }

  prove every id in selling.picked {
    picked.has(id) or any extra in quote.extras() { extra.id == id }
  }

  quote
}

fn widest_scope(search: Search, wanted: [Line]) -> List<Line> {
  proved require are_among(wanted, search.pool)
  claim search.can_sell(result)
  claim wanted.is_empty() or result.has(wanted[0]) or cannot_join(search, wanted[0], [])
  claim every sold: List<Line> {
    if search.can_sell(sold) and wanted.all(line => sold.has(line) or not result.has(line)) {
      wanted.all(line => result.has(line) or not sold.has(line))
    }
  }

  if search.scope_with(wanted) is some(scope) { return scope }

  var kept = List<Line>()
  for at, line in wanted {
    invariant are_among(kept, wanted[..at])
    invariant at == 0 or kept.has(wanted[0]) or cannot_join(search, wanted[0], [])
    invariant every tried in wanted[..at] { kept.has(tried) or cannot_join(search, tried, kept) }

    kept.push(line)
    if search.scope_with(kept) is none { _ = kept.pop() }
  }

  search.scope_with(kept) else panic("a level with no extras always fits together")
}

spec fn cannot_join(search: Search, line: Line, kept: [Line]) -> Bool {
  every sold: List<Line> {
    not (search.can_sell(sold) and sold.has(line) and are_among(kept, sold))
  }
}
