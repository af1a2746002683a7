// Finds the lines that have to go with some wanted ones. Nothing here is proved: it only proposes
// a scope, and `Quote.checked` decides whether that can be sold.
import ./line { Level, Line, LineId, is_covered }
import ./price { Money }

// `pool` has the lines that may be used, and those in `familiar` are tried before the others.
pub data Search { level: Level, pool: List<Line>, familiar: List<LineId> }

// Something that the scope lacks, and the lines that could supply it.
type Gap { id: LineId, candidates: List<Line> }

// Returns a scope that has all of `wanted` and nothing needless, or none if there's no such scope.
pub fn Search.scope_with(self, wanted: [Line]) -> List<Line>? {
  if not wanted.all(line => goes_with(line, wanted)) { return none }

  usable = companions(@pool, wanted)
  var scope = try @fill(wanted, usable)

  // A line that was added late may do the job of one that was added early, so try without each.
  for added in scope.filter(line => not line.is_included(@level) and not wanted.has(line)) {
    others = usable.filter(line => line.is_included(@level) or (line != added and scope.has(line)))
    if @fill(wanted, others) is some(smaller) { scope = smaller }
  }

  scope
}

// `usable` has the lines of the pool that aren't in the scope yet, and go with all of it.
fn Search.fill(self, scope: [Line], usable: [Line]) -> List<Line>? {
  // Most often the level's own lines are all that's missing, and adding them at once is far
  // quicker.
  rounded_out = scope + usable.filter(line => line.is_included(@level))
  if @unmet_needs(rounded_out).is_empty() { return rounded_out }

  gap = @most_urgent_gap(scope, usable) else return scope
  work = rounded_out.sum(line => line.price.fixed_part())
  for line in gap.candidates.sorted_by(line => @reluctance(line, gap.id, work)) {
    if @fill(scope + [line], companions(usable, [line])) is some(filled) { return filled }
  }

  none
}

// The gaps that the level's own lines can fill are left for last. They rarely lead to a dead end,
// so the search doesn't try every mix of their upgrades before it finds one elsewhere.
fn Search.most_urgent_gap(self, scope: [Line], usable: [Line]) -> Gap? {
  id = try @unmet_needs(scope).min_by(
    need => (
      usable.any(line => line.covers(need) and line.is_included(@level)),
      usable.count(line => line.covers(need)),
    )
  )
  Gap { id, candidates: usable.filter(line => line.covers(id)) }
}

// It's best to use what the client has, then the very line that's needed, and then a cheap upgrade.
fn Search.reluctance(self, line: Line, needed: LineId, work: Money) -> (Bool, Bool, Bool, Int) {
  price = line.price.on(work).units
  (not line.is_included(@level), not @familiar.has(line.id), line.id != needed, price)
}

fn Search.unmet_needs(self, scope: [Line]) -> List<LineId> {
  var needs = scope.flat_map(line => line.requires)
  for line in @pool {
    if line.is_included(@level) { needs.push(line.id) }
  }

  needs.filter(id => not is_covered(id, scope))
}

// A line that was read from a file may conflict even with itself.
fn companions(lines: [Line], scope: [Line]) -> List<Line> {
  lines.filter(
    line => not scope.has(line) and goes_with(line, scope) and not line.conflicts_with(line)
  )
}

fn goes_with(line: Line, scope: [Line]) -> Bool {
  not scope.any(other => line.conflicts_with(other))
}
