// Keeps track of the extras that the page added unasked, so that an untick can take them back.
import ./fitting { has_same_offer_and_level, keep_what_fits, uses_only }
import ./line { Line, LineId, are_among, is_covered }
import ./quote { Brought, Choice, Quote, the_same_extras_are_accepted }

// `rest` is what an untick leaves of `before`, and this takes off it what was brought for the picks
// that went. An extra that another can't do without stays, as brought for that one.
pub fn taken_back(before: Quote, rest: Quote) -> Quote {
  claim terminates
  claim has_same_offer_and_level(result, rest) and are_among(result.extras(), rest.extras())
  claim takes_back_what_was_brought(before, rest, result)
  claim every id: LineId {
    if before.choice.is_own(id) and rest.choice.is_own(id) { result.choice.is_own(id) }
  }

  claim every id in result.choice.picked { rest.choice.picked.has(id) }
  claim every it in before.choice.brought {
    if rest.includes(it.id) and result.choice.picked.has(it.id) { it.is_among(rest.choice.picked) }
  }

  picked = rest.choice.picked
  leaving = before.choice.brought
    .filter(it => picked.has(it.id) and not it.is_among(picked))
    .map(it => it.id)
  prove every extra in rest.extras() { leaving.has(extra.id) == lost_bringer(extra, before, rest) }
  if leaving.is_empty() { return rest }

  staying = rest.choice.with_picks(picked.filter(id => not leaving.has(id)))
  prove every id in leaving { picked.has(id) and not before.choice.is_own(id) }
  prove every other: Quote {
    if has_same_offer_and_level(other, rest) and is_what_stays(other, before, rest) {
      Quote.checked(rest.offer, staying) is not none
    }
  } by {
    the_same_extras_are_accepted(other, staying)
  }

  Quote.checked(rest.offer, staying) else with_what_is_needed(rest, staying, leaving)
}

// The picks that are staying, with as few of those that are leaving as will make a quote.
fn with_what_is_needed(rest: Quote, staying: Choice, leaving: [LineId]) -> Quote {
  proved require staying.level == rest.level()
  proved require every id: LineId {
    rest.choice.picked.has(id) == (staying.picked.has(id) or leaving.has(id))
  }

  claim has_same_offer_and_level(result, rest) and are_among(result.extras(), rest.extras())
  claim every extra in rest.extras() { result.extras().has(extra) or leaving.has(extra.id) }
  claim every it in result.choice.brought { staying.brought.has(it) or leaving.has(it.id) }
  claim every id in result.choice.picked {
    staying.picked.has(id) or (leaving.has(id) and not rest.includes(id))
  }

  fitted = keep_what_fits(rest.offer, staying, leaving)
  prove has_same_offer_and_level(rest, fitted) and uses_only(rest, staying.picked, leaving)
  with_bringers(fitted, staying.picked)
}

// Only what was brought for a lost pick comes off, and it all does if the rest can do without it.
pub spec fn takes_back_what_was_brought(before: Quote, rest: Quote, after: Quote) -> Bool {
  (every extra in rest.extras() {
    after.extras().has(extra) or lost_bringer(extra, before, rest)
  })
    and every other: Quote {
      if has_same_offer_and_level(other, rest) and is_what_stays(other, before, rest) {
        are_among(after.extras(), other.extras())
      }
    }
}

spec fn is_what_stays(quote: Quote, before: Quote, rest: Quote) -> Bool {
  every line in rest.offer.lines {
    quote.extras().has(line) == (rest.extras().has(line) and not lost_bringer(line, before, rest))
  }
}

spec fn lost_bringer(extra: Line, before: Quote, rest: Quote) -> Bool {
  any it in before.choice.brought { it.id == extra.id and not it.is_among(rest.choice.picked) }
}

// Notes each extra that isn't `asked` as brought for one that can't do without it, trying the
// newest pick first. After a tick, they're all put down to the extra that was `ticked`.
pub fn with_bringers(quote: Quote, asked: [LineId], ticked: LineId? = none) -> Quote {
  claim terminates
  claim has_same_offer_and_level(result, quote) and result.extras() == quote.extras()
  claim result.choice.picked == quote.choice.picked
  claim every it: Brought {
    if asked.has(it.id) {
      result.choice.brought.has(it) == quote.choice.brought.has(it)
    }
  }

  claim every it in result.choice.brought {
    quote.choice.brought.has(it) or quote.choice.picked.has(it.id)
  }

  claim every extra in quote.extras() {
    ticked is none or asked.has(extra.id) or not result.choice.is_own(extra.id)
  }

  if quote.choice.picked.all(id => asked.has(id)) { return quote }

  (extras, included) = (quote.extras(), quote.offer.included(quote.level()))
  var unexplained = extras.filter(line => not asked.has(line.id))
  var waiting = asked
    .filter(id => ticked is none or ticked == id)
    .filter_map(id => extras.first_where(line => line.id == id))
    .reversed()
  var brought = quote.choice.brought
  while waiting.pop() is some(bringer) {
    decreases (unexplained.size, waiting.size)
    invariant every extra in unexplained { extras.has(extra) and not asked.has(extra.id) }
    invariant every it in quote.choice.brought { brought.has(it) }
    invariant every it in brought {
      quote.choice.brought.has(it) or (quote.choice.picked.has(it.id) and not asked.has(it.id))
    }

    invariant every extra in extras {
      asked.has(extra.id) or unexplained.has(extra) or any it in brought { it.id == extra.id }
    }

    needed = unexplained.filter(extra => is_there_for(extra, bringer, included))
    brought += needed.map(extra => brought_for(bringer.id, extra.id, brought))
    unexplained.retain(extra => not is_there_for(extra, bringer, included))
    waiting += needed
  }

  // A tick can also need an extra by way of one that the client had already.
  if ticked is some(id) {
    brought += unexplained.map(extra => Brought { id: extra.id, ticked: id })
  }

  quote.with_brought(brought)
}

// The extra meets a need of the line's that the level doesn't, or stands in for an included line
// that it can't go with.
fn is_there_for(extra: Line, line: Line, included: [Line]) -> Bool {
  line.needs.any(id => extra.covers(id) and not is_covered(id, included))
    or included.any(plain => extra.covers(plain.id) and line.conflicts_with(plain))
}

fn brought_for(bringer: LineId, id: LineId, so_far: [Brought]) -> Brought {
  match so_far.first_where(it => it.id == bringer) {
    some(earlier) => Brought { id, ticked: earlier.ticked, through: earlier.through + [bringer] }
    none => Brought { id, ticked: bringer }
  }
}
