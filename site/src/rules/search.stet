// Finds the lines that have to go with some wanted ones. It fills one unmet need at a time, and
// goes back to try another line when it gets stuck. Trying every mix could take minutes, so it also
// works out why it got stuck, as an Impasse, and skips whatever would fail for the same reason.
//
// Say that Launch is wanted, which requires Photos and Hosting, and excludes Domain. Hosting
// requires Domain. Photos and Hosting each have an upgrade.
// 1. It picks Photos, then Hosting, and is stuck: a need for Domain can't be met without Domain.
// 2. That need was Hosting's, so it tries Hosting's upgrade. That has the same need, and runs into
//    the same impasse with no search.
// 3. With no more to try, it learns that a need for Hosting can't be met without Domain.
// 4. Launch alone runs into that, so Photos wasn't to blame, and its upgrade is never tried.
import ./line { Level, Line, LineId, are_among, fit_together, is_covered }
import ./offer { Offer }
import ./quote { Choice, Quote, every_quote_can_be_delivered }

// `pool` has the lines that may be used, and those in `familiar` are tried before the others.
pub type Search { pub readonly level: Level, pub readonly pool: List<Line>, familiar: List<LineId> }
  claim every line in @pool {
    every other in @pool {
      if line.is_included(@level) and other.is_included(@level) { not line.conflicts_with(other) }
    }
  }

// A search among the level's own lines, and the extras that are picked or `addable`.
pub fn Search.new(offer: Offer, choice: Choice, addable: [LineId]) -> Search {
  claim result.level == choice.level
  claim every line: Line {
    result.pool.has(line)
      == (offer.lines.has(line)
        and (line.is_included(choice.level)
          or (line.is_extra(choice.level)
            and (choice.picked.has(line.id) or addable.has(line.id)))))
  }

  (level, picked) = (choice.level, choice.picked)
  extras = offer.extras(level).filter(line => picked.has(line.id) or addable.has(line.id))
  Search { level, pool: offer.included(level) + extras, familiar: picked }
}

// Something that the scope lacks, and the lines that could supply it.
type Gap { id: LineId, candidates: List<Line> }

// Why a search failed: `needs` can't all be met without one of the `barred` lines. It names none of
// the lines that were chosen on the way, so it also rules out other choices that would fail alike.
type Impasse { needs: List<LineId>, barred: List<Line> }

type Outcome = filled(List<Line>) | stuck(Impasse)

// Whether these lines of the pool can be sold together, and give all that the level promises.
pub spec fn Search.can_sell(self, scope: [Line]) -> Bool {
  are_among(scope, @pool) and fit_together(scope) and every line in @pool {
    if line.is_included(@level) { is_covered(line.id, scope) }
  }
}

// The search's idea of what can be sold leaves out no quote that's made of its pool.
pub proof fn can_sell_any_quote(search: Search, quote: Quote) {
  require search.level == quote.level() and are_among(search.pool, quote.offer.lines)
  require every line in quote.offer.lines {
    if line.is_included(search.level) { search.pool.has(line) }
  }

  require are_among(quote.extras(), search.pool)
  claim search.can_sell(quote.scope()) and are_among(quote.extras(), quote.scope())

  every_quote_can_be_delivered(quote)
}

// Returns a scope that has all of `wanted`, or none if there's no such scope. It has nothing
// needless, since only one line of a scope can meet a given need.
pub fn Search.scope_with(self, wanted: [Line]) -> List<Line>? {
  proved require are_among(wanted, @pool)
  claim terminates
  claim if result is some(found) { @can_sell(found) and are_among(wanted, found) }
  claim if result is none {
    every sold: List<Line> { not (@can_sell(sold) and are_among(wanted, sold)) }
  }

  if not wanted.all(line => goes_with(line, wanted)) { return none }

  var known = List<Impasse>()
  match @fill(wanted, companions(@pool, wanted), edit known) {
    :filled(scope) => scope
    :stuck(_) => none
  }
}

// Adds to the scope until it lacks nothing. The `known` impasses only skip what has no answer, so
// they never change which answer is found first.
fn Search.fill(self, scope: [Line], usable: [Line], edit known: List<Impasse>) -> Outcome {
  proved require @can_grow(scope, usable) and @are_real(known)
  claim @is_outcome_for(result, scope) and @are_real(known)
  claim terminates
  decreases (usable.size, 1)

  if known.first_where(it => @runs_into(it, scope)) is some(earlier) { return :stuck(earlier) }

  rounded_out = @with_included_lines(scope, usable)
  if @unmet_needs(rounded_out).is_empty() { return :filled(rounded_out) }

  gap = @most_urgent_gap(scope, usable) else return :filled(scope)
  @try_candidates(@best_first(gap, rounded_out), scope, usable, edit known)
}

// A shortcut. Most often the level's own lines are all that's missing, and adding them at once is
// far quicker than one gap at a time.
fn Search.with_included_lines(self, scope: [Line], usable: [Line]) -> List<Line> {
  proved require @can_grow(scope, usable)
  claim are_among(scope, result) and are_among(result, @pool)
  claim every line in result { goes_with(line, result) }

  scope + usable.filter(line => line.is_included(@level))
}

// Tries each line that could fill the gap, in turn. If they all fail, their reasons add up to a new
// impasse.
fn Search.try_candidates(
  self,
  gap: Gap,
  scope: [Line],
  usable: [Line],
  edit known: List<Impasse>,
) -> Outcome {
  proved require @can_grow(scope, usable) and @is_gap_in(gap, scope, usable) and @are_real(known)
  claim @is_outcome_for(result, scope) and @are_real(known)
  claim terminates
  decreases (usable.size, 0)

  barred = @pool.filter(line => line.covers(gap.id) and not goes_with(line, scope))
  var impasse = Impasse { needs: [gap.id], barred }
  for at, line in gap.candidates {
    // The scope runs into the impasse so far.
    invariant @are_real(known) and @runs_into(impasse, scope)

    // The only way past that is by a candidate that hasn't been tried.
    invariant every sold: List<Line> {
      if @gets_past(sold, impasse) {
        any untried in gap.candidates[at..] { sold.has(untried) }
      }
    }

    further = match @fill(scope + [line], companions(usable, [line]), edit known) {
      :filled(found) => return :filled(found)
      :stuck(reason) => reason
    }

    // If this choice had no part in the failure, no other would do better.
    if @runs_into(further, scope) { return :stuck(further) }

    spec before = impasse
    impasse.add(further, line)
    proof joining_rules_out_the_choice(self, before, further, impasse, scope, line)
  }

  known.push(impasse)
  :stuck(impasse)
}

// The scope's lines go together, and `usable` has the rest of the pool that goes with all of them.
spec fn Search.can_grow(self, scope: [Line], usable: [Line]) -> Bool {
  are_among(scope, @pool)
    and are_among(usable, @pool)
    and (every line in scope { goes_with(line, scope) })
    and (every line in usable { goes_with(line, scope) })
    and every line in @pool {
      scope.has(line) or usable.has(line) or not goes_with(line, scope)
    }
}

// It's either a way to sell the scope, or a true reason that there's none.
spec fn Search.is_outcome_for(self, outcome: Outcome, scope: [Line]) -> Bool {
  match outcome {
    :filled(found) => @can_sell(found) and are_among(scope, found)
    :stuck(impasse) => @is_real(impasse) and @runs_into(impasse, scope)
  }
}

// The scope has all of the impasse's needs, and can't go with any of its barred lines.
fn Search.runs_into(self, impasse: Impasse, scope: [Line]) -> Bool {
  impasse.needs.all(id => @is_needed(id, scope))
    and not impasse.barred.any(line => goes_with(line, scope))
}

// These lines can be sold, and meet all of the impasse's needs without any of its barred lines.
spec fn Search.gets_past(self, sold: [Line], impasse: Impasse) -> Bool {
  @can_sell(sold)
    and (every id in impasse.needs { is_covered(id, sold) })
    and every line in impasse.barred { not sold.has(line) }
}

// Nothing gets past the impasse, so it's safe to give up on any scope that runs into it.
spec fn Search.is_real(self, impasse: Impasse) -> Bool {
  every sold: List<Line> { not @gets_past(sold, impasse) }
}

spec fn Search.are_real(self, impasses: [Impasse]) -> Bool {
  every impasse in impasses { @is_real(impasse) }
}

// Adds an impasse that was met after choosing `line`, less the part that that line is to blame for.
fn Impasse.add(edit self, further: Impasse, line: Line) {
  claim is_joined(self, old self, further, line)

  needs = further.needs.filter(id => not line.needs.has(id) and not @needs.has(id))
  barred = further.barred.filter(other => not other.conflicts_with(line) and not @barred.has(other))
  @needs += needs
  @barred += barred
}

// `joined` has all of `earlier`, and all of `further` but the needs that `line` brought and the
// lines that it barred. What's left of `further` was so before that line was chosen.
spec fn is_joined(joined: Impasse, earlier: Impasse, further: Impasse, line: Line) -> Bool {
  (every id: LineId {
    joined.needs.has(id)
      == (earlier.needs.has(id) or (further.needs.has(id) and not line.needs.has(id)))
  })
    and every other: Line {
      joined.barred.has(other)
        == (earlier.barred.has(other)
          or (further.barred.has(other) and not other.conflicts_with(line)))
    }
}

// The scope still runs into the joined impasse, and `line` is no way past it.
proof fn joining_rules_out_the_choice(
  search: Search,
  earlier: Impasse,
  further: Impasse,
  joined: Impasse,
  scope: [Line],
  line: Line,
) {
  require is_joined(joined, earlier, further, line) and search.is_real(further)
  require search.runs_into(earlier, scope) and search.runs_into(further, scope + [line])
  claim search.runs_into(joined, scope)
  claim every sold: List<Line> {
    if search.gets_past(sold, joined) { search.gets_past(sold, earlier) and not sold.has(line) }
  }
}

// The gaps that the level's own lines can fill are left for last. They rarely lead to a dead end,
// so the search doesn't try every mix of their upgrades before it finds one elsewhere.
fn Search.most_urgent_gap(self, scope: [Line], usable: [Line]) -> Gap? {
  claim match result {
    none => every id: LineId {
      if @is_needed(id, scope) { is_covered(id, scope) }
    }
    some(gap) => @is_gap_in(gap, scope, usable)
  }

  id = try @unmet_needs(scope).min_by(
    need => (
      usable.any(line => line.covers(need) and line.is_included(@level)),
      usable.count(line => line.covers(need)),
    )
  )
  Gap { id, candidates: usable.filter(line => line.covers(id)) }
}

// The scope lacks it, and the candidates are all the usable lines that would supply it.
spec fn Search.is_gap_in(self, gap: Gap, scope: [Line], usable: [Line]) -> Bool {
  @is_needed(gap.id, scope) and not is_covered(gap.id, scope) and every line: Line {
    gap.candidates.has(line) == (usable.has(line) and line.covers(gap.id))
  }
}

// What counts against a candidate, from the most to the least. It's best to use what the client
// has, then the very line that's needed, and then a cheap stand-in.
type Reluctance { is_extra: Bool, is_unfamiliar: Bool, is_stand_in: Bool, cents: Int }
Reluctance is Ordered

// A percentage is priced on the work in `likely_scope`.
fn Search.best_first(self, gap: Gap, likely_scope: [Line]) -> Gap {
  claim result.id == gap.id and is_permutation(result.candidates, gap.candidates)

  work = likely_scope.sum(line => line.price.fixed_part())
  candidates = gap.candidates.sorted_by(line => Reluctance {
    is_extra: not line.is_included(@level),
    is_unfamiliar: not @familiar.has(line.id),
    is_stand_in: line.id != gap.id,
    cents: line.price.on(work).units,
  })

  Gap { id: gap.id, candidates }
}

fn Search.unmet_needs(self, scope: [Line]) -> List<LineId> {
  claim every id: LineId {
    result.has(id) == (@is_needed(id, scope) and not is_covered(id, scope))
  }

  promised = @pool.filter(line => line.is_included(@level)).map(line => line.id)
  required = scope.flat_map(line => line.needs)
  prove every id: LineId { required.has(id) == scope.any(line => line.needs.has(id)) }
  prove every id: LineId {
    promised.has(id) == @pool.any(line => line.is_included(@level) and line.id == id)
  }

  (required + promised).filter(id => not is_covered(id, scope))
}

fn Search.is_needed(self, id: LineId, scope: [Line]) -> Bool {
  scope.any(line => line.needs.has(id))
    or @pool.any(line => line.is_included(@level) and line.id == id)
}

fn companions(lines: [Line], scope: [Line]) -> List<Line> {
  lines.filter(line => not scope.has(line) and goes_with(line, scope))
}

fn goes_with(line: Line, scope: [Line]) -> Bool {
  not scope.any(other => line.conflicts_with(other))
}
