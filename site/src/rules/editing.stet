// The studio's changes to an offer. Each fails with a Flaw if it would leave a level unsellable.
import ./line { Level, Line, LineId }
import ./offer { Offer }

pub fn unused_id(offer: Offer) -> LineId {
  claim never panics
  claim every line in offer.lines {
    line.id != result
      and not line.requires.has(result)
      and not line.replaces.has(result)
      and not line.excludes.has(result)
  }

  taken = offer.lines.flat_map(line => line.requires + line.replaces + line.excludes + [line.id])
  var id = taken.max() else 1
  while taken.has(id) { id = id.checked_add(1) else 0 }
  id
}

// Adds the line, or puts it in the place of the one that has its id.
pub fn with_line(offer: Offer, line: Line) -> Offer {
  var lines = copy offer.lines
  at = lines.find_where(other => other.id == line.id) else lines.size
  if at == lines.size { lines.push(line) } else { lines[at] = line }

  forget_missing_lines(edit lines)
  inherit_replacements(edit lines)
  upgrade = copy lines[at]
  make_room_for(upgrade, edit lines)
  Offer(lines)
}

// The lines that require this one, by their own rule or a plain version's, or are upgrades of it.
pub fn dependents(offer: Offer, id: LineId) -> List<Line> {
  deleted = offer.line(id) else return []
  offer.lines.filter(
    line => line.id != id
      and (line.needs.has(id) or line.requires.has(id) or line.is_upgrade_of(deleted))
  )
}

// The rules that name the line go with it, and its upgrades go on replacing what it replaced.
pub fn without_line(offer: Offer, id: LineId) -> Offer {
  var lines = offer.lines.filter(line => line.id != id)
  passed_on = offer.line(id)?.replaces_directly() else []
  for edit line in lines {
    if line.replaces_directly().has(id) { line.inherited.retain(plain => not passed_on.has(plain)) }
  }

  forget_missing_lines(edit lines)
  inherit_replacements(edit lines)
  Offer(lines)
}

// A form may name a line that another tab has deleted, and a new line may then get that id itself.
fn forget_missing_lines(edit lines: List<Line>) {
  ids = lines.map(line => line.id)
  for edit line in lines {
    others = ids.filter(id => id != line.id)
    line.requires.retain(id => others.has(id))
    line.replaces.retain(id => others.has(id))
    line.excludes.retain(id => others.has(id))
  }
}

// An offer's upgrades have to replace all that their plain versions do, so this fills that in.
fn inherit_replacements(edit lines: List<Line>) {
  for at in 0..lines.size {
    replaced = all_replaced_by(lines[at], lines)
    edit line = lines[at]
    entered = line.replaces_directly()
    line.inherited = replaced.filter(id => not entered.has(id))
    line.replaces = entered + line.inherited
  }
}

fn all_replaced_by(line: Line, lines: [Line]) -> List<LineId> {
  var found = List<LineId>(), waiting = line.replaces_directly()
  while waiting.pop() is some(id) {
    if id == line.id or found.has(id) { continue }
    found.push(id)
    for other in lines {
      if other.id == id { waiting.extend(other.replaces_directly()) }
    }
  }

  found
}

// A level that includes an upgrade stops including the plain version.
fn make_room_for(upgrade: Line, edit lines: List<Line>) {
  for edit line in lines {
    if not upgrade.replaces.has(line.id) { continue }
    for level in Level.all {
      if upgrade.is_included(level) and line.is_included(level) { line.roles.set(level, :absent) }
    }
  }
}
