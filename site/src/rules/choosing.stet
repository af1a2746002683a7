// What becomes of a quote when the client ticks an extra, unticks one or picks another level.
import ./reach { is_out_of_reach, needed_for }
import ./bringing { taken_back, takes_back_what_was_brought, with_bringers }
import ./fitting {
  forgets_what_the_lost_brought, has_all_it_can, has_extra, keep_what_fits, remembers_the_rest,
}
import ./line { Level, LineId, are_among }
import ./offer { Offer }
import ./quote { Brought, Choice, Quote }

pub type Wish = add(LineId) | drop(LineId) | move_to(Level)

// Returns none if the wish is for an extra that no quote at this level can have.
pub fn grant(quote: Quote, wish: Wish) -> Quote? {
  claim terminates
  claim if result is some(next) { next.offer == quote.offer and is_granted(wish, quote, next) }

  // No other extra is lost that could have stayed, unless an untick takes it back.
  claim if result is some(next) {
    match wish {
      :drop(id) => has_all_it_can(without_extra(quote, id), quote.choice.without(id))
        and takes_back_what_was_brought(quote, without_extra(quote, id), next)
      :add(_) | :move_to(_) => has_all_it_can(next, quote.choice)
    }
  }

  // An untick never loses one of the client's own for having taken back others.
  claim if result is some(next) and wish is :drop(id) {
    every extra in without_extra(quote, id).extras() {
      if quote.choice.is_own(extra.id) { next.extras().has(extra) }
    }
  }

  // What the client ticks is their own, and stays so for as long as they have it.
  claim if result is some(next) {
    every id: LineId {
      if wish == :add(id) or (quote.choice.picked.has(id) and quote.choice.is_own(id)) {
        next.choice.is_own(id)
      }
    }
  }

  // Any other extra that a tick adds is brought.
  claim if result is some(next) and wish is :add(id) {
    every extra in next.extras() {
      extra.id == id or quote.choice.picked.has(extra.id) or not next.choice.is_own(extra.id)
    }
  }

  claim if result is some(next) and wish is not :drop(_) {
    every id in quote.choice.picked { wish == :add(id) or is_kept_track_of(id, quote, next) }
  }

  // What the level includes can't be billed later for an extra that was lost here.
  claim if result is some(next) {
    match wish {
      :drop(id) =>
        forgets_what_the_lost_brought(quote.choice, without_extra(quote, id).choice.picked, next)
      :add(_) | :move_to(_) => forgets_what_the_lost_brought(quote.choice, next.choice.picked, next)
        and remembers_the_rest(quote.choice, next)
    }
  }

  // Only a tick is ever refused, and only if no choice of extras at this level could include it.
  claim if result is none { wish is :add(id) and is_out_of_reach(quote, id) }

  match wish {
    :add(id) => with_extra(quote, id)
    :drop(id) => taken_back(quote, without_extra(quote, id))
    :move_to(level) => at_level(quote, level)
  }
}

spec fn is_granted(wish: Wish, before: Quote, after: Quote) -> Bool {
  match wish {
    :add(id) => after.level() == before.level() and has_extra(after, id)
    :drop(id) => after.level() == before.level()
      and not has_extra(after, id)
      and are_among(after.extras(), before.extras())
    :move_to(level) => after.level() == level
  }
}

// The pick is still brought if it was, unless it or any that it was brought for has been lost.
spec fn is_kept_track_of(id: LineId, before: Quote, after: Quote) -> Bool {
  every it: Brought {
    if it.id == id {
      after.choice.brought.has(it)
        == (before.choice.brought.has(it) and it.is_among(after.choice.picked))
    }
  }
}

// The client's choice under an offer that the studio has changed. It may lose extras, but it never
// gains one that the client didn't pick.
pub fn under_offer(quote: Quote, offer: Offer) -> Quote {
  claim result.offer == offer and respects_choice(quote, result)
  claim every id in quote.choice.picked { is_kept_track_of(id, quote, result) }
  claim forgets_what_the_lost_brought(quote.choice, result.choice.picked, result)

  // A saved pick may name nothing that the level offers, and mustn't come to life with a new line.
  offered = quote.offer.included(quote.level()) + quote.offer.extras(quote.level())
  picked = ranked_picks(quote).filter(id => offered.any(line => line.id == id))
  prove every id in quote.extras().map(line => line.id) { picked.has(id) }
  keep_what_fits(offer, Choice { ..quote.choice, picked }, [])
}

// The level stays, no extra appears unasked, and none is lost that could have stayed.
pub spec fn respects_choice(before: Quote, after: Quote) -> Bool {
  after.level() == before.level()
    and after.extras().all(extra => was_chosen(before, extra.id))
    and has_all_it_can(after, Choice {
      ..before.choice,
      picked: before.extras().map(line => line.id),
    })
}

// The client ticked this line, and either had it as an extra or had it included in their level.
spec fn was_chosen(quote: Quote, id: LineId) -> Bool {
  quote.choice.picked.has(id)
    and (has_extra(quote, id) or quote.offer.included(quote.level()).any(line => line.id == id))
}

fn with_extra(quote: Quote, id: LineId) -> Quote? {
  claim if result is some(next) {
    next.offer == quote.offer
      and is_granted(:add(id), quote, next)
      and has_all_it_can(next, quote.choice)
  }

  claim if result is some(next) {
    forgets_what_the_lost_brought(quote.choice, next.choice.picked, next)
      and remembers_the_rest(quote.choice, next)
  }

  claim if result is none { is_out_of_reach(quote, id) }

  needed = try needed_for(quote, id)
  picked = [id] + quote.choice.without(id).picked
  brought = quote.choice.brought.filter(it => it.id != id)
  choice = Choice { level: quote.level(), picked, brought }
  fitted = keep_what_fits(quote.offer, choice, needed.extras().map(line => line.id))
  prove not fitted.includes(id)
  prove forgets_what_the_lost_brought(quote.choice, fitted.choice.picked, fitted)
  with_bringers(fitted, picked, ticked: id)
}

// The quote less this extra and any that can't do without it, but still with what those brought.
pub fn without_extra(quote: Quote, id: LineId) -> Quote {
  claim every it in result.choice.brought { quote.choice.brought.has(it) }

  keep_what_fits(quote.offer, quote.choice.without(id), [])
}

// An extra may need a line that the old level included and the new one doesn't, which is then
// added.
fn at_level(quote: Quote, level: Level) -> Quote {
  addable = quote.offer.extras(level).map(line => line.id)
  choice = Choice { ..quote.choice, level, picked: ranked_picks(quote) }
  with_bringers(keep_what_fits(quote.offer, choice, addable), choice.picked)
}

// A remembered pick that has since been upgraded goes last, so that it loses any conflict.
fn ranked_picks(quote: Quote) -> List<LineId> {
  claim every id: LineId { result.has(id) == quote.choice.picked.has(id) }

  scope = quote.scope()
  quote.choice.picked.sorted_by(id => not scope.any(line => line.id == id))
}
