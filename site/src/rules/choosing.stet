// What becomes of a quote when the client ticks an extra, unticks one or picks another level.
import ./bringing {
  an_own_pick_orphans_nothing, refit, taken_back, tracks_edit, tracks_move, tracks_tick,
  tracks_untick, with_bringers, with_own_pick, without_pick,
}
import ./fitting { has_all_it_can, has_extra }
import ./line { Level, LineId, are_among }
import ./offer { Offer }
import ./quote { Choice, Quote }
import ./reach { is_out_of_reach, needed_for }

pub type Wish = add(LineId) | drop(LineId) | move_to(Level)

// Returns none if the wish is for an extra that no quote at this level can have. Each claim here
// and on `under_offer` is a promise to the client. Those on the helpers only serve to prove them.
pub fn grant(quote: Quote, wish: Wish) -> Quote? {
  claim terminates
  claim if result is some(next) { next.offer == quote.offer and is_granted(wish, quote, next) }

  // Only a tick is ever refused, and only if no choice of extras at this level could include it.
  claim if result is none { wish is :add(id) and is_out_of_reach(quote, id) }

  // No other extra is lost that could have stayed, unless an untick takes it back.
  claim if result is some(next) {
    match wish {
      :drop(id) => has_all_it_can(without_extra(quote, id), without_pick(quote.choice, id))
      :add(_) | :move_to(_) => has_all_it_can(next, quote.choice)
    }
  }

  // It keeps the rules on what's brought.
  claim if result is some(next) {
    match wish {
      :add(id) => tracks_tick(quote, id, next)
      :drop(id) => tracks_untick(quote, without_extra(quote, id), next)
      :move_to(_) => tracks_move(quote, next)
    }
  }

  match wish {
    :add(id) => with_extra(quote, id)
    :drop(id) => taken_back(quote, without_extra(quote, id))
    :move_to(level) => at_level(quote, level)
  }
}

spec fn is_granted(wish: Wish, before: Quote, after: Quote) -> Bool {
  match wish {
    :add(id) => after.level() == before.level() and has_extra(after, id)
    :drop(id) => after.level() == before.level()
      and not has_extra(after, id)
      and are_among(after.extras(), before.extras())
    :move_to(level) => after.level() == level
  }
}

// The client's choice under an offer that the studio has changed. It may lose extras, but it never
// gains one that the client didn't pick.
pub fn under_offer(quote: Quote, offer: Offer) -> Quote {
  claim result.offer == offer and respects_choice(quote, result)
  claim tracks_edit(quote, result)

  // A saved pick may name nothing that the level offers, and mustn't come to life with a new line.
  offered = quote.offer.included(quote.level()) + quote.offer.extras(quote.level())
  picked = ranked_picks(quote).filter(id => offered.any(line => line.id == id))
  prove every id in quote.extras().map(line => line.id) { picked.has(id) }
  refit(offer, Choice { ..quote.choice, picked }, [])
}

// The level stays, no extra appears unasked, and none is lost that could have stayed.
pub spec fn respects_choice(before: Quote, after: Quote) -> Bool {
  after.level() == before.level()
    and after.extras().all(extra => was_chosen(before, extra.id))
    and has_all_it_can(after, Choice {
      ..before.choice,
      picked: before.extras().map(line => line.id),
    })
}

// The client ticked this line, and either had it as an extra or had it included in their level.
spec fn was_chosen(quote: Quote, id: LineId) -> Bool {
  quote.choice.picked.has(id)
    and (has_extra(quote, id) or quote.offer.included(quote.level()).any(line => line.id == id))
}

fn with_extra(quote: Quote, id: LineId) -> Quote? {
  claim if result is some(next) {
    next.offer == quote.offer
      and is_granted(:add(id), quote, next)
      and has_all_it_can(next, quote.choice)
  }

  claim if result is some(next) { tracks_tick(quote, id, next) }
  claim if result is none { is_out_of_reach(quote, id) }

  needed = try needed_for(quote, id)
  choice = with_own_pick(quote.choice, id)
  fitted = refit(quote.offer, choice, needed.extras().map(line => line.id))
  prove has_extra(fitted, id)
  prove not fitted.includes(id)
  proof an_own_pick_orphans_nothing(quote.choice, id, choice, fitted)
  with_bringers(fitted, choice.picked, ticked: id)
}

// The quote less this extra and any that can't do without it, but still with what those brought.
pub fn without_extra(quote: Quote, id: LineId) -> Quote {
  claim result.offer == quote.offer and is_granted(:drop(id), quote, result)
  claim every it in result.choice.brought { quote.choice.brought.has(it) }

  refit(quote.offer, without_pick(quote.choice, id), [])
}

// An extra may need a line that the old level included and the new one doesn't, which is then
// added.
fn at_level(quote: Quote, level: Level) -> Quote {
  addable = quote.offer.extras(level).map(line => line.id)
  choice = Choice { ..quote.choice, level, picked: ranked_picks(quote) }
  with_bringers(refit(quote.offer, choice, addable), choice.picked)
}

// A remembered pick that has since been upgraded goes last, so that it loses any conflict.
fn ranked_picks(quote: Quote) -> List<LineId> {
  claim every id: LineId { result.has(id) == quote.choice.picked.has(id) }

  scope = quote.scope()
  quote.choice.picked.sorted_by(id => not scope.any(line => line.id == id))
}
