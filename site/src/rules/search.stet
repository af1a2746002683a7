// Finds the lines that have to go with some wanted ones.
import ./line { Level, Line, LineId, are_among, fit_together, is_covered }
import ./offer { Offer }
import ./price { Money }
import ./quote { Choice, Quote, every_quote_can_be_delivered }

// `pool` has the lines that may be used, and those in `familiar` are tried before the others.
pub type Search { pub readonly level: Level, pub readonly pool: List<Line>, familiar: List<LineId> }
  claim every line in @pool {
    every other in @pool {
      if line.is_included(@level) and other.is_included(@level) { not line.conflicts_with(other) }
    }
  }

// A search among the level's own lines, and the extras that are picked or `addable`.
pub fn Search.new(offer: Offer, choice: Choice, addable: [LineId]) -> Search {
  claim result.level == choice.level
  claim every line: Line {
    result.pool.has(line)
      == (offer.lines.has(line)
        and (line.is_included(choice.level)
          or (line.is_extra(choice.level)
            and (choice.picked.has(line.id) or addable.has(line.id)))))
  }

  (level, picked) = (choice.level, choice.picked)
  extras = offer.extras(level).filter(line => picked.has(line.id) or addable.has(line.id))
  Search { level, pool: offer.included(level) + extras, familiar: picked }
}

// Something that the scope lacks, and the lines that could supply it.
type Gap { id: LineId, candidates: List<Line> }

// Why a search failed: `needs` can't all be met without one of the `barred` lines. It names none of
// the lines that were chosen on the way, so it also rules out other choices that would fail alike.
type Impasse { needs: List<LineId>, barred: List<Line> }

type Outcome = filled(List<Line>) | stuck(Impasse)

// Whether these lines of the pool can be sold together, and give all that the level promises.
pub spec fn Search.can_sell(self, scope: [Line]) -> Bool {
  are_among(scope, @pool) and fit_together(scope) and every line in @pool {
    if line.is_included(@level) { is_covered(line.id, scope) }
  }
}

// The search's idea of what can be sold leaves out no quote that's made of its pool.
pub proof fn can_sell_any_quote(search: Search, quote: Quote) {
  require search.level == quote.level() and are_among(search.pool, quote.offer.lines)
  require every line in quote.offer.lines {
    if line.is_included(search.level) { search.pool.has(line) }
  }

  require are_among(quote.extras(), search.pool)
  claim search.can_sell(quote.scope()) and are_among(quote.extras(), quote.scope())

  every_quote_can_be_delivered(quote)
}

// Returns a scope that has all of `wanted` and nothing needless, or none if there's no such scope.
pub fn Search.scope_with(self, wanted: [Line]) -> List<Line>? {
  proved require are_among(wanted, @pool)
  claim terminates
  claim if result is some(found) { @can_sell(found) and are_among(wanted, found) }
  claim if result is none {
    every sold: List<Line> { not (@can_sell(sold) and are_among(wanted, sold)) }
  }

  if not wanted.all(line => goes_with(line, wanted)) { return none }

  // Only one line of a scope can meet a given need, so none that's added makes another needless.
  var known = List<Impasse>()
  match @fill(wanted, companions(@pool, wanted), edit known) {
    :filled(scope) => scope
    :stuck(_) => none
  }
}

// `usable` has the lines of the pool that aren't in the scope yet, and go with all of it. The
// `known` impasses only skip what has no answer, so they never change which answer is found first.
fn Search.fill(self, scope: [Line], usable: [Line], edit known: List<Impasse>) -> Outcome {
  proved require are_among(scope, @pool) and are_among(usable, @pool)
  proved require every line in scope { goes_with(line, scope) }
  proved require every line in usable { goes_with(line, scope) }
  proved require every line in @pool {
    scope.has(line) or usable.has(line) or not goes_with(line, scope)
  }

  proved require every impasse in known { @is_real(impasse) }
  claim if result is :filled(found) { @can_sell(found) and are_among(scope, found) }
  claim if result is :stuck(impasse) { @is_real(impasse) and @runs_into(impasse, scope) }
  claim every impasse in known { @is_real(impasse) }
  claim terminates
  decreases usable.size

  if known.first_where(it => @runs_into(it, scope)) is some(earlier) { return :stuck(earlier) }

  // Most often the level's own lines are all that's missing, and adding them at once is far
  // quicker.
  rounded_out = scope + usable.filter(line => line.is_included(@level))
  prove every line in rounded_out { goes_with(line, rounded_out) }
  if @unmet_needs(rounded_out).is_empty() { return :filled(rounded_out) }

  gap = @most_urgent_gap(scope, usable) else return :filled(scope)
  work = rounded_out.sum(line => line.price.fixed_part())
  candidates = gap.candidates.sorted_by(line => @reluctance(line, gap.id, work))
  barred = @pool.filter(line => line.covers(gap.id) and not goes_with(line, scope))
  var impasse = Impasse { needs: [gap.id], barred }
  for at, line in candidates {
    invariant every it in known { @is_real(it) }
    invariant @runs_into(impasse, scope)
    invariant every sold: List<Line> {
      if @gets_past(sold, impasse) {
        any untried in candidates[at..] { sold.has(untried) }
      }
    }

    further = match @fill(scope + [line], companions(usable, [line]), edit known) {
      :filled(found) => return :filled(found)
      :stuck(reason) => reason
    }

    // If this choice had no part in the failure, no other would do better.
    if @runs_into(further, scope) { return :stuck(further) }
    spec before = impasse
    impasse.add(further, line)
    proof still_runs_into(self, before, further, impasse, scope, line)
    prove every sold: List<Line> {
      if @gets_past(sold, impasse) { @gets_past(sold, before) and not sold.has(line) }
    } by {
      rules_out_the_choice(self, before, further, impasse, line, sold)
    }
  }

  known.push(impasse)
  :stuck(impasse)
}

// Adds an impasse that was met after choosing `line`, less the part that that line is to blame for.
fn Impasse.add(edit self, further: Impasse, line: Line) {
  claim is_joined(self, old self, further, line)

  needs = further.needs.filter(id => not line.needs.has(id) and not @needs.has(id))
  barred = further.barred.filter(other => not other.conflicts_with(line) and not @barred.has(other))
  @needs += needs
  @barred += barred
}

spec fn is_joined(joined: Impasse, earlier: Impasse, further: Impasse, line: Line) -> Bool {
  (every id: LineId {
    joined.needs.has(id)
      == (earlier.needs.has(id) or (further.needs.has(id) and not line.needs.has(id)))
  })
    and every other: Line {
      joined.barred.has(other)
        == (earlier.barred.has(other)
          or (further.barred.has(other) and not other.conflicts_with(line)))
    }
}

proof fn still_runs_into(
  search: Search,
  earlier: Impasse,
  further: Impasse,
  joined: Impasse,
  scope: [Line],
  line: Line,
) {
  require is_joined(joined, earlier, further, line)
  require search.runs_into(earlier, scope) and search.runs_into(further, scope + [line])
  claim search.runs_into(joined, scope)
}

proof fn rules_out_the_choice(
  search: Search,
  earlier: Impasse,
  further: Impasse,
  joined: Impasse,
  line: Line,
  sold: [Line],
) {
  require is_joined(joined, earlier, further, line) and not search.gets_past(sold, further)
  claim if search.gets_past(sold, joined) { search.gets_past(sold, earlier) and not sold.has(line) }
}

// The scope has all of the impasse's needs, and can't go with any of its barred lines.
fn Search.runs_into(self, impasse: Impasse, scope: [Line]) -> Bool {
  impasse.needs.all(id => @is_needed(id, scope))
    and not impasse.barred.any(line => goes_with(line, scope))
}

spec fn Search.is_real(self, impasse: Impasse) -> Bool {
  every sold: List<Line> { not @gets_past(sold, impasse) }
}

spec fn Search.gets_past(self, sold: [Line], impasse: Impasse) -> Bool {
  @can_sell(sold)
    and (every id in impasse.needs { is_covered(id, sold) })
    and every line in impasse.barred { not sold.has(line) }
}

// The gaps that the level's own lines can fill are left for last. They rarely lead to a dead end,
// so the search doesn't try every mix of their upgrades before it finds one elsewhere.
fn Search.most_urgent_gap(self, scope: [Line], usable: [Line]) -> Gap? {
  claim match result {
    none => every id: LineId {
      if @is_needed(id, scope) { is_covered(id, scope) }
    }
    some(gap) => @is_needed(gap.id, scope) and not is_covered(gap.id, scope) and every line: Line {
      gap.candidates.has(line) == (usable.has(line) and line.covers(gap.id))
    }
  }

  id = try @unmet_needs(scope).min_by(
    need => (
      usable.any(line => line.covers(need) and line.is_included(@level)),
      usable.count(line => line.covers(need)),
    )
  )
  Gap { id, candidates: usable.filter(line => line.covers(id)) }
}

// It's best to use what the client has, then the very line that's needed, and then a cheap upgrade.
fn Search.reluctance(self, line: Line, needed: LineId, work: Money) -> (Bool, Bool, Bool, Int) {
  price = line.price.on(work).units
  (not line.is_included(@level), not @familiar.has(line.id), line.id != needed, price)
}

fn Search.unmet_needs(self, scope: [Line]) -> List<LineId> {
  claim every id: LineId {
    result.has(id) == (@is_needed(id, scope) and not is_covered(id, scope))
  }

  promised = @pool.filter(line => line.is_included(@level)).map(line => line.id)
  required = scope.flat_map(line => line.needs)
  prove every id: LineId { required.has(id) == scope.any(line => line.needs.has(id)) }
  prove every id: LineId {
    promised.has(id) == @pool.any(line => line.is_included(@level) and line.id == id)
  }

  (required + promised).filter(id => not is_covered(id, scope))
}

fn Search.is_needed(self, id: LineId, scope: [Line]) -> Bool {
  scope.any(line => line.needs.has(id))
    or @pool.any(line => line.is_included(@level) and line.id == id)
}

fn companions(lines: [Line], scope: [Line]) -> List<Line> {
  lines.filter(line => not scope.has(line) and goes_with(line, scope))
}

fn goes_with(line: Line, scope: [Line]) -> Bool {
  not scope.any(other => line.conflicts_with(other))
}
