// Finds the lines that have to go with some wanted ones.
import ./line { Level, Line, LineId, are_among, fit_together, is_covered }
import ./offer { Offer }
import ./price { Money }
import ./quote { Choice, Quote, every_quote_can_be_delivered }

// `pool` has the lines that may be used, and those in `familiar` are tried before the others.
pub type Search { pub readonly level: Level, pub readonly pool: List<Line>, familiar: List<LineId> }
  claim every line in @pool {
    every other in @pool {
      if line.is_included(@level) and other.is_included(@level) { not line.conflicts_with(other) }
    }
  }

// A search among the level's own lines, and the extras that are picked or `addable`.
pub fn Search.new(offer: Offer, choice: Choice, addable: [LineId]) -> Search {
  claim result.level == choice.level
  claim every line: Line {
    result.pool.has(line)
      == (offer.lines.has(line)
        and (line.is_included(choice.level)
          or (line.is_extra(choice.level)
            and (choice.picked.has(line.id) or addable.has(line.id)))))
  }

  (level, picked) = (choice.level, choice.picked)
  extras = offer.extras(level).filter(line => picked.has(line.id) or addable.has(line.id))
  Search { level, pool: offer.included(level) + extras, familiar: picked }
}

// Something that the scope lacks, and the lines that could supply it.
type Gap { id: LineId, candidates: List<Line> }

// Whether these lines of the pool can be sold together, and give all that the level promises.
pub spec fn Search.can_sell(self, scope: [Line]) -> Bool {
  are_among(scope, @pool) and fit_together(scope) and every line in @pool {
    if line.is_included(@level) { is_covered(line.id, scope) }
  }
}

// The search's idea of what can be sold leaves out no quote that's made of its pool.
pub proof fn can_sell_any_quote(search: Search, quote: Quote) {
  require search.level == quote.level() and are_among(search.pool, quote.offer.lines)
  require every line in quote.offer.lines {
    if line.is_included(search.level) { search.pool.has(line) }
  }

  require are_among(quote.extras(), search.pool)
  claim search.can_sell(quote.scope()) and are_among(quote.extras(), quote.scope())

  every_quote_can_be_delivered(quote)
}

// Returns a scope that has all of `wanted` and nothing needless, or none if there's no such scope.
pub fn Search.scope_with(self, wanted: [Line]) -> List<Line>? {
  proved require are_among(wanted, @pool)
  claim terminates
  claim if result is some(found) { @can_sell(found) and are_among(wanted, found) }
  claim if result is none {
    every sold: List<Line> { not (@can_sell(sold) and are_among(wanted, sold)) }
  }

  if not wanted.all(line => goes_with(line, wanted)) { return none }

  // Only one line of a scope can meet a given need, so none that's added makes another needless.
  @fill(wanted, companions(@pool, wanted))
}

// `usable` has the lines of the pool that aren't in the scope yet, and go with all of it.
fn Search.fill(self, scope: [Line], usable: [Line]) -> List<Line>? {
  proved require are_among(scope, @pool) and are_among(usable, @pool)
  proved require every line in scope { goes_with(line, scope) }
  proved require every line in usable { goes_with(line, scope) }
  claim if result is some(found) { @can_sell(found) and are_among(scope, found) }
  claim if result is none {
    every sold: List<Line> { not @completes(sold, scope, usable) }
  }

  claim terminates
  decreases usable.size

  // Most often the level's own lines are all that's missing, and adding them at once is far
  // quicker.
  rounded_out = scope + usable.filter(line => line.is_included(@level))
  if @unmet_needs(rounded_out).is_empty() { return rounded_out }

  gap = @most_urgent_gap(scope, usable) else return scope
  work = rounded_out.sum(line => line.price.fixed_part())
  candidates = gap.candidates.sorted_by(line => @reluctance(line, gap.id, work))
  for at, line in candidates {
    invariant every sold: List<Line> {
      if @completes(sold, scope, usable) {
        every tried in candidates[..at] { not sold.has(tried) }
      }
    }

    if @fill(scope + [line], companions(usable, [line])) is some(filled) { return filled }
  }

  none
}

// Whether `sold` is one of the answers that `fill` is looking for.
spec fn Search.completes(self, sold: [Line], scope: [Line], usable: [Line]) -> Bool {
  @can_sell(sold)
    and are_among(scope, sold)
    and every line in sold { scope.has(line) or usable.has(line) }
}

// The gaps that the level's own lines can fill are left for last. They rarely lead to a dead end,
// so the search doesn't try every mix of their upgrades before it finds one elsewhere.
fn Search.most_urgent_gap(self, scope: [Line], usable: [Line]) -> Gap? {
  claim match result {
    none => every id: LineId {
      if @is_needed(id, scope) { is_covered(id, scope) }
    }
    some(gap) => are_among(gap.candidates, usable) and every sold: List<Line> {
      if @completes(sold, scope, usable) {
        any line in gap.candidates { sold.has(line) }
      }
    }
  }

  id = try @unmet_needs(scope).min_by(
    need => (
      usable.any(line => line.covers(need) and line.is_included(@level)),
      usable.count(line => line.covers(need)),
    )
  )
  prove every sold: List<Line> {
    if @completes(sold, scope, usable) { is_covered(id, sold) }
  }

  Gap { id, candidates: usable.filter(line => line.covers(id)) }
}

// It's best to use what the client has, then the very line that's needed, and then a cheap upgrade.
fn Search.reluctance(self, line: Line, needed: LineId, work: Money) -> (Bool, Bool, Bool, Int) {
  price = line.price.on(work).units
  (not line.is_included(@level), not @familiar.has(line.id), line.id != needed, price)
}

fn Search.unmet_needs(self, scope: [Line]) -> List<LineId> {
  claim every id: LineId {
    result.has(id) == (@is_needed(id, scope) and not is_covered(id, scope))
  }

  promised = @pool.filter(line => line.is_included(@level)).map(line => line.id)
  required = scope.flat_map(line => line.needs)
  prove every id: LineId { required.has(id) == scope.any(line => line.needs.has(id)) }
  prove every id: LineId {
    promised.has(id) == @pool.any(line => line.is_included(@level) and line.id == id)
  }

  (required + promised).filter(id => not is_covered(id, scope))
}

spec fn Search.is_needed(self, id: LineId, scope: [Line]) -> Bool {
  scope.any(line => line.needs.has(id))
    or @pool.any(line => line.is_included(@level) and line.id == id)
}

fn companions(lines: [Line], scope: [Line]) -> List<Line> {
  lines.filter(line => not scope.has(line) and goes_with(line, scope))
}

fn goes_with(line: Line, scope: [Line]) -> Bool {
  not scope.any(other => line.conflicts_with(other))
}
