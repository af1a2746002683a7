// A quote is an offer together with what the client has chosen from it. The brief's rules are
// claims on this type, so the page can't hold, show, save or print a quote that breaks them.
import json { Json }
import ./line { Level, Line, LineId, fit_in_any_order, fit_together, is_covered }
import ./offer { Offer }
import ./taking_on { needs_are_taken_on, rivals_are_taken_on, stand_ins_are_rivals }

// A note that the page added a pick unasked. It was for `ticked`, which is the client's own, and
// `through` has any brought picks that lie between the two. Its rules are all in bringing.stet.
pub data Brought { id: LineId, ticked: LineId, through: List<LineId> = [] }
pub Brought is Json

// `picked` may name lines that the level includes. They cost nothing extra, and are remembered so
// that they're ticked again if the client goes back to a smaller level. A pick that isn't in
// `brought` is the client's own.
pub data Choice { level: Level, picked: List<LineId> = [], brought: List<Brought> = [] }
pub Choice is Json

pub type Quote { pub readonly offer: Offer, pub readonly choice: Choice }
  claim fit_together(scope_of(@offer.lines, @choice))

// The level as it stands, with no extras.
pub fn Quote.plain(offer: Offer, level: Level) -> Quote {
  claim result.offer == offer and result.level() == level
  claim result.scope() == offer.included(level)

  Quote { offer, choice: Choice { level } }
}

// Returns none if the choice would break a rule.
pub fn Quote.checked(offer: Offer, choice: Choice) -> Quote? {
  claim (result is not none) == fit_together(scope_of(offer.lines, choice))
  claim if result is some(quote) { quote.offer == offer and quote.choice == choice }

  if fit_together(scope_of(offer.lines, choice)) { Quote { offer, choice } } else { none }
}

// The check isn't too strict: it accepts a choice of the extras in any scope that can be sold.
pub proof fn what_is_sellable_is_accepted(scope: [Line], offer: Offer, choice: Choice) {
  require is_sellable(scope, offer, choice.level)
  require every line in offer.lines {
    if line.is_extra(choice.level) { choice.picked.has(line.id) == scope.has(line) }
  }

  claim Quote.checked(offer, choice) is not none

  prove every line in scope { is_in_scope(line, offer.lines, choice) }
  prove every line in offer.lines {
    if is_in_scope(line, offer.lines, choice) { scope.has(line) }
  }

  fit_in_any_order(scope, scope_of(offer.lines, choice))
}

pub proof fn the_same_extras_are_accepted(quote: Quote, choice: Choice) {
  require choice.level == quote.level()
  require every line in quote.offer.lines {
    if line.is_extra(choice.level) { choice.picked.has(line.id) == quote.extras().has(line) }
  }

  claim Quote.checked(quote.offer, choice) is not none

  spec lines = quote.offer.lines
  filter_same(lines, line => quote.holds(line), line => is_in_scope(line, lines, choice))
}

// Whether these lines are on offer, can be sold together, and give all that the level promises.
pub spec fn is_sellable(scope: [Line], offer: Offer, level: Level) -> Bool {
  fit_together(scope)
    and (every line in scope { offer.lines.has(line) and line.roles.at(level) != :absent })
    and every line in offer.lines {
      if line.is_included(level) { is_covered(line.id, scope) }
    }
}

// The same work under another choice, which differs only in what it remembers. That needs no check.
pub fn Quote.with_same_extras(self, choice: Choice) -> Quote {
  proved require choice.level == @level()
  proved require every line in @offer.lines {
    if line.is_extra(@level()) { choice.picked.has(line.id) == @choice.picked.has(line.id) }
  }

  claim result.offer == @offer and result.choice == choice
  claim result.extras() == @extras()

  spec lines = @offer.lines
  proof filter_same(lines, line => @holds(line), line => is_in_scope(line, lines, choice))
  proof filter_same(
    @offer.extras(@level()),
    line => @holds(line),
    line => is_in_scope(line, lines, choice),
  )
  Quote { ..self, choice }
}

pub fn Quote.includes(self, id: LineId) -> Bool {
  claim result
    == any line in @offer.lines { line.id == id and line.roles.at(@level()) == :included }

  @offer.lines.any(line => line.id == id and line.is_included(@level()))
}

pub fn Quote.level(self) -> Level { @choice.level }

// All the work that the client gets.
pub fn Quote.scope(self) -> List<Line> { scope_of(@offer.lines, @choice) }

pub fn Quote.holds(self, line: Line) -> Bool { is_in_scope(line, @offer.lines, @choice) }

pub fn Quote.extras(self) -> List<Line> {
  claim every line: Line {
    result.has(line)
      == (@offer.lines.has(line)
        and line.roles.at(@level()) == :extra
        and @choice.picked.has(line.id))
  }

  @offer.extras(@level()).filter(line => @holds(line))
}

// The line on the quote that takes this one's place, if there is one.
pub fn Quote.replacement_for(self, id: LineId) -> Line? {
  @offer.lines.first_where(line => line.replaces.has(id) and @holds(line))
}

// The extras that the client goes without. One whose upgrade they're getting isn't among them.
pub fn Quote.unchosen(self) -> List<Line> {
  claim every line in result { @offer.lines.has(line) }
  claim every line in @offer.lines {
    result.has(line)
      == (line.is_extra(@level()) and not @choice.picked.has(line.id) and every held in @scope() {
        if held.replaces.has(line.id) { line.replaces.has(held.id) }
      })
  }

  scope = @scope()
  @offer.extras(@level())
    .filter(line => not @holds(line) and not scope.any(held => held.is_upgrade_of(line)))
}

pub fn scope_of(lines: [Line], choice: Choice) -> List<Line> {
  lines.filter(line => is_in_scope(line, lines, choice))
}

fn is_in_scope(line: Line, lines: [Line], choice: Choice) -> Bool {
  if not line.is_included(choice.level) { return choice.adds(line) }
  not lines.any(other => other.replaces.has(line.id) and choice.adds(other))
}

fn Choice.adds(self, line: Line) -> Bool { line.is_extra(@level) and @picked.has(line.id) }

// These are the harms, worded without the helpers that the code checks a choice with. A line's
// stand-in is an upgrade of it or an alternative to it.
pub proof fn every_quote_can_be_delivered(quote: Quote) {
  // No line is sold beside another that it excludes or replaces.
  claim every line in quote.scope() {
    every other in quote.scope() {
      other == line or (not line.excludes.has(other.id) and not line.replaces.has(other.id))
    }
  }

  // No line is sold without what it requires, or a stand-in for that.
  claim every line in quote.scope() {
    every id in line.requires {
      any other in quote.scope() { other.id == id or other.replaces.has(id) }
    }
  }

  // The client gets all that the level promises, or a stand-in for it.
  claim every line in quote.offer.lines {
    if line.roles.at(quote.level()) == :included {
      any other in quote.scope() { other.id == line.id or other.replaces.has(line.id) }
    }
  }

  // Nothing is sold at a level that doesn't offer it.
  claim every line in quote.scope() { line.roles.at(quote.level()) != :absent }

  prove every line in quote.scope() {
    (every id in line.requires { is_covered(id, quote.scope()) })
      and every other in quote.scope() { other == line or not line.excludes.has(other.id) }
  } by {
    no_upgrade_escapes_a_rule(quote, line, line)
  }
}

// Nor does an upgrade get round a rule that was entered on, or against, its plain version.
pub proof fn no_upgrade_escapes_a_rule(quote: Quote, line: Line, plain: Line) {
  require quote.scope().has(line) and quote.offer.lines.has(plain) and is_version_of(line, plain)

  claim every id in plain.requires {
    any other in quote.scope() { other.id == id or other.replaces.has(id) }
  }

  claim every other in quote.scope() {
    every rival in quote.offer.lines {
      if other != line and is_version_of(other, rival) {
        not plain.excludes.has(rival.id) and not rival.excludes.has(plain.id)
      }
    }
  }

  needs_are_taken_on(quote.offer.lines, line, plain)
  prove every other in quote.scope() {
    every rival in quote.offer.lines {
      if other != line and is_version_of(other, rival) {
        not plain.excludes.has(rival.id) and not rival.excludes.has(plain.id)
      }
    }
  } by {
    rivals_are_taken_on(quote.offer.lines, line, plain, other, rival)
  }
}

// The line is this very one, or an upgrade of it.
spec fn is_version_of(line: Line, plain: Line) -> Bool {
  line == plain or (line.replaces.has(plain.id) and not plain.replaces.has(line.id))
}

// The client never pays twice for one line's work: just one line on the quote is it or replaces it.
pub proof fn no_work_is_sold_twice(quote: Quote, line: Line, other: Line, id: LineId) {
  require quote.scope().has(line) and (line.id == id or line.replaces.has(id))
  require quote.scope().has(other) and (other.id == id or other.replaces.has(id))
  claim line == other

  stand_ins_are_rivals(quote.offer.lines, line, other, id)
}

// However many upgrades lie between two lines, the client isn't sold both.
pub proof fn no_line_is_sold_beside_a_distant_upgrade(quote: Quote, chain: [Line]) {
  require is_chain_of_upgrades(chain, quote.offer)

  spec best = chain[0]
  spec plainest = chain[chain.size - 1]
  claim best.id == plainest.id or not (quote.scope().has(best) and quote.scope().has(plainest))

  chain_is_covered(chain, quote.offer)
}

// Each of the lines replaces the next.
spec fn is_chain_of_upgrades(chain: [Line], offer: Offer) -> Bool {
  chain.size > 0
    and (every line in chain { offer.lines.has(line) })
    and every at in 1..chain.size { chain[at - 1].replaces.has(chain[at].id) }
}

proof fn chain_is_covered(chain: [Line], offer: Offer) {
  require is_chain_of_upgrades(chain, offer)
  claim chain[0].covers(chain[chain.size - 1].id)

  if chain.size > 1 { chain_is_covered(chain[..chain.size - 1], offer) }
}
