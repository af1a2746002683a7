// All the rules on what's brought. A pick is brought when the page adds it unasked, for others that
// are its bringers, and the choice then has a note of that. Any other pick is the client's own.
//
// A brought pick is an orphan once any of its bringers is no longer ticked. Then:
// - If the level includes it, it's unticked. The client isn't shown it as an extra, so it mustn't
//   become their own and be billed at another level.
// - If it's an extra and the bringer went in an untick, it comes off too, unless an extra that's
//   staying can't do without it. That's `taken_back`.
// - If it's an extra and the bringer was lost in any other way, it stays and becomes the client's
//   own. That's `refit`.
//
// The promises come first, as spec functions that choosing.stet claims. The code follows, and its
// own claims only serve to prove those, unless a comment says otherwise.
import ./fitting { has_same_offer_and_level, is_best_fit, keep_what_fits, uses_only }
import ./line { Line, LineId, are_among, is_covered }
import ./offer { Offer }
import ./quote { Brought, Choice, Quote, the_same_extras_are_accepted }

// What a tick of `id` promises. That extra is the client's own, and any other that it adds is
// brought.
pub spec fn tracks_tick(before: Quote, id: LineId, after: Quote) -> Bool {
  is_own(id, after)
    and (every extra in after.extras() {
      extra.id == id or before.choice.picked.has(extra.id) or not is_own(extra.id, after)
    })
    and own_stay_own(before, after)
    and (every other in before.choice.picked { other == id or stays_brought(other, before, after) })
    and forgets_included_orphans(before.choice, after.choice.picked, after)
    and remembers_the_rest(before.choice, after)
}

// What an untick promises, where `rest` is as for `taken_back`. It never loses one of the client's
// own for having taken back others.
pub spec fn tracks_untick(before: Quote, rest: Quote, after: Quote) -> Bool {
  takes_back_orphans(before, rest, after)
    and (every extra in rest.extras() {
      if is_own(extra.id, before) { after.extras().has(extra) }
    })
    and own_stay_own(before, after)
    and forgets_included_orphans(before.choice, rest.choice.picked, after)
}

// What a change of level promises.
pub spec fn tracks_move(before: Quote, after: Quote) -> Bool {
  own_stay_own(before, after)
    and (every id in before.choice.picked { stays_brought(id, before, after) })
    and forgets_included_orphans(before.choice, after.choice.picked, after)
    and remembers_the_rest(before.choice, after)
}

// What a studio's edit promises.
pub spec fn tracks_edit(before: Quote, after: Quote) -> Bool {
  (every id in before.choice.picked { stays_brought(id, before, after) })
    and forgets_included_orphans(before.choice, after.choice.picked, after)
}

spec fn is_own(id: LineId, quote: Quote) -> Bool {
  every it in quote.choice.brought { it.id != id }
}

// The pick was brought, and would be an orphan if only the `kept` picks were left.
spec fn is_orphan(id: LineId, before: Choice, kept: [LineId]) -> Bool {
  any it in before.brought { it.id == id and not still_holds(it, kept) }
}

spec fn own_stay_own(before: Quote, after: Quote) -> Bool {
  every id in before.choice.picked {
    if is_own(id, before) { is_own(id, after) }
  }
}

// The pick is still brought just if it was, and neither it nor any of its bringers has been lost.
spec fn stays_brought(id: LineId, before: Quote, after: Quote) -> Bool {
  every it: Brought {
    if it.id == id {
      after.choice.brought.has(it)
        == (before.choice.brought.has(it) and still_holds(it, after.choice.picked))
    }
  }
}

// No line that the level includes is still ticked if it was brought for an extra that wasn't
// `kept`.
spec fn forgets_included_orphans(before: Choice, kept: [LineId], after: Quote) -> Bool {
  every it in before.brought {
    if after.includes(it.id) and after.choice.picked.has(it.id) {
      (kept.has(it.ticked) or after.includes(it.ticked))
        and every id in it.through { kept.has(id) or after.includes(id) }
    }
  }
}

// A ticked line that the level includes stays ticked, unless one of its bringers doesn't.
spec fn remembers_the_rest(before: Choice, after: Quote) -> Bool {
  every id in before.picked {
    if after.includes(id) and not after.choice.picked.has(id) {
      any it in before.brought {
        it.id == id
          and (not after.choice.picked.has(it.ticked)
            or any bringer in it.through { not after.choice.picked.has(bringer) })
      }
    }
  }
}

// Only orphans come off, and they all do if the rest can do without them.
spec fn takes_back_orphans(before: Quote, rest: Quote, after: Quote) -> Bool {
  (every extra in rest.extras() {
    after.extras().has(extra) or is_orphan(extra.id, before.choice, rest.choice.picked)
  })
    and every other: Quote {
      if has_same_offer_and_level(other, rest) and is_what_stays(other, before, rest) {
        are_among(after.extras(), other.extras())
      }
    }
}

// The quote has all of `rest`'s extras but the orphans.
spec fn is_what_stays(quote: Quote, before: Quote, rest: Quote) -> Bool {
  every line in rest.offer.lines {
    quote.extras().has(line)
      == (rest.extras().has(line) and not is_orphan(line.id, before.choice, rest.choice.picked))
  }
}

// Whether the note's pick and all of its bringers are among these.
fn still_holds(note: Brought, picked: [LineId]) -> Bool {
  // The promises use this too, so it's pinned down here.
  claim result == every id in [note.id, note.ticked] + note.through { picked.has(id) }

  picked.has(note.id) and picked.has(note.ticked) and note.through.all(id => picked.has(id))
}

fn orphans_among(picked: [LineId], notes: [Brought]) -> List<LineId> {
  notes.filter(it => picked.has(it.id) and not still_holds(it, picked)).map(it => it.id)
}

// The choice with just these picks, and just the notes that still hold.
pub fn with_picks(choice: Choice, picked: List<LineId>) -> Choice {
  Choice { ..choice, picked, brought: choice.brought.filter(it => still_holds(it, picked)) }
}

pub fn without_pick(choice: Choice, id: LineId) -> Choice {
  claim result.level == choice.level
  claim every other: LineId {
    result.picked.has(other) == (other != id and choice.picked.has(other))
  }

  with_picks(choice, choice.picked.filter(other => other != id))
}

// What the client ticks is their newest pick, and their own even if it had been brought.
pub fn with_own_pick(choice: Choice, id: LineId) -> Choice {
  claim result.level == choice.level and result.picked.size > 0 and result.picked[0] == id
  claim every other: LineId {
    result.picked.has(other) == (other == id or choice.picked.has(other))
  }

  claim every it: Brought {
    result.brought.has(it) == (choice.brought.has(it) and it.id != id)
  }

  picked = [id] + choice.picked.filter(other => other != id)
  Choice { ..choice, picked, brought: choice.brought.filter(it => it.id != id) }
}

// Notes each extra that isn't `asked` as brought for one that can't do without it, trying the
// newest pick first. After a tick, they're all put down to the extra that was `ticked`.
pub fn with_bringers(quote: Quote, asked: [LineId], ticked: LineId? = none) -> Quote {
  claim terminates
  claim has_same_offer_and_level(result, quote) and result.extras() == quote.extras()
  claim result.choice.picked == quote.choice.picked
  claim every it: Brought {
    if asked.has(it.id) {
      result.choice.brought.has(it) == quote.choice.brought.has(it)
    }
  }

  claim every it in result.choice.brought {
    quote.choice.brought.has(it) or quote.choice.picked.has(it.id)
  }

  claim every extra in quote.extras() {
    ticked is none or asked.has(extra.id) or not is_own(extra.id, result)
  }

  if quote.choice.picked.all(id => asked.has(id)) { return quote }

  (extras, included) = (quote.extras(), quote.offer.included(quote.level()))
  var unexplained = extras.filter(line => not asked.has(line.id))
  var waiting = asked
    .filter(id => ticked is none or ticked == id)
    .filter_map(id => extras.first_where(line => line.id == id))
    .reversed()
  var brought = quote.choice.brought
  while waiting.pop() is some(bringer) {
    decreases (unexplained.size, waiting.size)
    invariant every extra in unexplained { extras.has(extra) and not asked.has(extra.id) }
    invariant every it in quote.choice.brought { brought.has(it) }
    invariant every it in brought {
      quote.choice.brought.has(it) or (quote.choice.picked.has(it.id) and not asked.has(it.id))
    }

    invariant every extra in extras {
      asked.has(extra.id) or unexplained.has(extra) or any it in brought { it.id == extra.id }
    }

    needed = unexplained.filter(extra => is_there_for(extra, bringer, included))
    brought += needed.map(extra => brought_for(bringer.id, extra.id, brought))
    unexplained.retain(extra => not is_there_for(extra, bringer, included))
    waiting += needed
  }

  // A tick can also need an extra by way of one that the client had already.
  if ticked is some(id) {
    brought += unexplained.map(extra => Brought { id: extra.id, ticked: id })
  }

  quote.with_same_extras(Choice { ..quote.choice, brought })
}

// The extra meets a need of the line's that the level doesn't, or stands in for an included line
// that it can't go with.
fn is_there_for(extra: Line, line: Line, included: [Line]) -> Bool {
  line.needs.any(id => extra.covers(id) and not is_covered(id, included))
    or included.any(plain => extra.covers(plain.id) and line.conflicts_with(plain))
}

fn brought_for(bringer: LineId, id: LineId, so_far: [Brought]) -> Brought {
  match so_far.first_where(it => it.id == bringer) {
    some(earlier) => Brought { id, ticked: earlier.ticked, through: earlier.through + [bringer] }
    none => Brought { id, ticked: bringer }
  }
}

// Keeps what fits of the choice, and then deals with the orphans of any pick that was lost.
pub fn refit(offer: Offer, choice: Choice, addable: [LineId]) -> Quote {
  // This one is a promise: the notes that still hold are kept, in their order, and no others.
  claim result.choice.brought == choice.brought.filter(it => still_holds(it, result.choice.picked))

  claim result.offer == offer and is_best_fit(result, choice, addable)
  claim every it: Brought {
    result.choice.brought.has(it)
      == (choice.brought.has(it) and still_holds(it, result.choice.picked))
  }

  claim forgets_included_orphans(choice, result.choice.picked, result)
  claim remembers_the_rest(choice, result)
  claim every id in result.choice.picked { choice.picked.has(id) or not result.includes(id) }

  with_orphans_settled(keep_what_fits(offer, choice, addable))
}

// Unticks each orphan that the level includes. The others lose their notes, and so become the
// client's own.
fn with_orphans_settled(quote: Quote) -> Quote {
  spec before = quote.choice
  claim result.offer == quote.offer and result.choice == with_picks(before, result.choice.picked)
  claim result.extras() == quote.extras()
  claim every id: LineId {
    result.choice.picked.has(id)
      == (before.picked.has(id)
        and not (quote.includes(id) and is_orphan(id, before, before.picked)))
  }

  picked = quote.choice.picked
  forgotten = orphans_among(picked, quote.choice.brought).filter(id => quote.includes(id))
  quote.with_same_extras(with_picks(quote.choice, picked.filter(id => not forgotten.has(id))))
}

// `rest` is what an untick leaves of `before`, and this takes the orphans off it. One that another
// extra can't do without stays, as brought for that one.
pub fn taken_back(before: Quote, rest: Quote) -> Quote {
  claim terminates
  claim has_same_offer_and_level(result, rest) and are_among(result.extras(), rest.extras())
  claim takes_back_orphans(before, rest, result)
  claim every id: LineId {
    if is_own(id, before) and is_own(id, rest) { is_own(id, result) }
  }

  claim every id in result.choice.picked { rest.choice.picked.has(id) }
  claim every it in before.choice.brought {
    if rest.includes(it.id) and result.choice.picked.has(it.id) {
      still_holds(it, rest.choice.picked)
    }
  }

  picked = rest.choice.picked
  orphans = orphans_among(picked, before.choice.brought)
  prove every extra in rest.extras() {
    orphans.has(extra.id) == is_orphan(extra.id, before.choice, picked)
  }

  if orphans.is_empty() { return rest }

  staying = with_picks(rest.choice, picked.filter(id => not orphans.has(id)))
  prove every id in orphans { picked.has(id) and not is_own(id, before) }
  prove every other: Quote {
    if has_same_offer_and_level(other, rest) and is_what_stays(other, before, rest) {
      Quote.checked(rest.offer, staying) is not none
    }
  } by {
    the_same_extras_are_accepted(other, staying)
  }

  Quote.checked(rest.offer, staying) else with_needed_orphans(rest, staying, orphans)
}

// The picks that are staying, with as few of the orphans as will make a quote.
fn with_needed_orphans(rest: Quote, staying: Choice, orphans: [LineId]) -> Quote {
  proved require staying.level == rest.level()
  proved require every id: LineId {
    rest.choice.picked.has(id) == (staying.picked.has(id) or orphans.has(id))
  }

  claim has_same_offer_and_level(result, rest) and are_among(result.extras(), rest.extras())
  claim every extra in rest.extras() { result.extras().has(extra) or orphans.has(extra.id) }
  claim every it in result.choice.brought { staying.brought.has(it) or orphans.has(it.id) }
  claim every id in result.choice.picked {
    staying.picked.has(id) or (orphans.has(id) and not rest.includes(id))
  }

  fitted = refit(rest.offer, staying, orphans)
  prove has_same_offer_and_level(rest, fitted) and uses_only(rest, staying.picked, orphans)
  with_bringers(fitted, staying.picked)
}

// Dropping the note on a ticked extra changes nothing about the lines that the level includes.
pub proof fn an_own_pick_orphans_nothing(before: Choice, id: LineId, ticked: Choice, after: Quote) {
  require every other in before.picked { ticked.picked.has(other) }
  require every it: Brought {
    ticked.brought.has(it) == (before.brought.has(it) and it.id != id)
  }

  require not after.includes(id)
  require forgets_included_orphans(ticked, after.choice.picked, after)
  require remembers_the_rest(ticked, after)
  claim forgets_included_orphans(before, after.choice.picked, after)
  claim remembers_the_rest(before, after)
}
