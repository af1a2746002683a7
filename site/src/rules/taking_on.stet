// Works out the rules that each line is sold by, from those that the studio entered.
import ./line { Line, LineId }

pub fn with_rules_taken_on(lines: [Line]) -> List<Line> {
  claim result.size == lines.size
  claim every at, line in result {
    line == Line { ..lines[at], needs: line.needs, rivals: line.rivals }
  }

  claim are_rules_taken_on(result)

  ruled =
    lines.map(line => Line { ..line, needs: needs_of(line, lines), rivals: rivals_of(line, lines) })
  prove every at, line in ruled {
    every id: LineId {
      line.needs.has(id) == is_needed_by(line, id, ruled)
        and line.rivals.has(id) == is_rival_of(line, id, ruled)
    }
  } by {
    only_entered_rules_count(lines, ruled, at, id)
  }

  ruled
}

proof fn only_entered_rules_count(lines: [Line], ruled: [Line], at: Int, id: LineId) {
  require ruled.size == lines.size and 0 <= at < lines.size
  require every i in 0..lines.size {
    ruled[i].id == lines[i].id
      and ruled[i].requires == lines[i].requires
      and ruled[i].replaces == lines[i].replaces
      and ruled[i].excludes == lines[i].excludes
  }

  claim is_needed_by(ruled[at], id, ruled) == is_needed_by(lines[at], id, lines)
  claim is_rival_of(ruled[at], id, ruled) == is_rival_of(lines[at], id, lines)
}

pub proof fn needs_are_taken_on(lines: [Line], line: Line, plain: Line) {
  require are_rules_taken_on(lines) and lines.has(line) and lines.has(plain)
  require line.goes_by_rules_of(plain)
  claim every id in plain.requires { line.covers(id) or line.needs.has(id) }

  prove every id: LineId { line.needs.has(id) == is_needed_by(line, id, lines) }
}

pub proof fn stand_ins_are_rivals(lines: [Line], line: Line, other: Line, id: LineId) {
  require are_rules_taken_on(lines) and lines.has(line) and lines.has(other)
  claim if line.id != other.id and line.replaces.has(id) and other.replaces.has(id) {
    line.rivals.has(other.id)
  }
}

pub proof fn rivals_are_taken_on(lines: [Line], line: Line, plain: Line, other: Line, rival: Line) {
  require are_rules_taken_on(lines)
    and lines.has(line)
    and lines.has(plain)
    and lines.has(other)
    and lines.has(rival)
  claim if line.id != other.id
      and line.goes_by_rules_of(plain)
      and other.goes_by_rules_of(rival)
      and (plain.excludes.has(rival.id) or rival.excludes.has(plain.id)) {
    line.rivals.has(other.id)
  }
}

// Each line has its own rules and those of its plain versions, and is a rival of any other that
// replaces the same line. It has no other rules. It's opaque since it would slow every proof about
// an Offer, so those that need it use the lemmas above.
pub spec fn are_rules_taken_on(lines: [Line]) -> Bool {
  opaque
  every line in lines {
    (every id: LineId { line.needs.has(id) == is_needed_by(line, id, lines) })
      and every id: LineId { line.rivals.has(id) == is_rival_of(line, id, lines) }
  }
}

spec fn is_needed_by(line: Line, id: LineId, lines: [Line]) -> Bool {
  not line.covers(id)
    and any plain in lines { line.goes_by_rules_of(plain) and plain.requires.has(id) }
}

spec fn is_rival_of(line: Line, id: LineId, lines: [Line]) -> Bool {
  id != line.id and any other in lines { other.id == id and are_kept_apart(line, other, lines) }
}

spec fn are_kept_apart(line: Line, other: Line, lines: [Line]) -> Bool {
  (any id in line.replaces { other.replaces.has(id) }) or any plain in lines {
    line.goes_by_rules_of(plain) and any rival in lines {
      other.goes_by_rules_of(rival)
        and (plain.excludes.has(rival.id) or rival.excludes.has(plain.id))
    }
  }
}

fn needs_of(line: Line, lines: [Line]) -> List<LineId> {
  claim every id: LineId { result.has(id) == is_needed_by(line, id, lines) }

  lines
    .filter(plain => line.goes_by_rules_of(plain))
    .flat_map(plain => plain.requires)
    .filter(id => not line.covers(id))
}

fn rivals_of(line: Line, lines: [Line]) -> List<LineId> {
  claim every id: LineId { result.has(id) == is_rival_of(line, id, lines) }

  versions = lines.filter(plain => line.goes_by_rules_of(plain))
  excluded = lines.filter(
    rival => versions.any(plain => plain.excludes.has(rival.id) or rival.excludes.has(plain.id))
  )
  lines
    .filter(other => other.id != line.id)
    .filter(
      other => line.shared_with(other) is not none
        or excluded.any(rival => other.goes_by_rules_of(rival))
    )
    .map(other => other.id)
}
