// A line is one piece of work as the client may see it. What it costs the studio is kept elsewhere.
import json { Json }
import ./price { Price }

pub table Level | title: Str {
  basic         | "Basic"
  standard      | "Standard"
  full          | "Full"
}

pub Level is Json

pub table Role | title: Str {
  included     | "Included"
  extra        | "Extra"
  absent       | "Not offered"
}

pub Role is Json

pub data Roles { basic: Role = :extra, standard: Role = :extra, full: Role = :extra }
pub Roles is Json

pub fn Roles.at(self, level: Level) -> Role {
  claim result == [@basic, @standard, @full][Int(level)]

  match level {
    :basic => @basic
    :standard => @standard
    :full => @full
  }
}

pub fn Roles.set(edit self, level: Level, role: Role) {
  match level {
    :basic => @basic = role
    :standard => @standard = role
    :full => @full = role
  }
}

pub type LineId = Int

pub data Line {
  key id: LineId,
  name: Text,
  detail: Text = "",
  price: Price,
  is_untaxed: Bool = false,
  roles: Roles = Roles {},
  requires: List<LineId> = [],
  replaces: List<LineId> = [],
  excludes: List<LineId> = [],
  // The part of `replaces` that the studio didn't enter, and that follows from other lines' rules.
  inherited: List<LineId> = [],
  // `requires` and `excludes` are only what was entered, and these are the rules that it's sold by.
  // An Offer works them out from all of its lines, so they aren't saved.
  needs: List<LineId> = [],
  rivals: List<LineId> = [],
}

pub Line is Json {
  skip needs
  skip rivals
}

pub fn Line.is_included(self, level: Level) -> Bool { @roles.at(level) == :included }

pub fn Line.is_extra(self, level: Level) -> Bool { @roles.at(level) == :extra }

// A line stands in for whatever it replaces, so an upgrade or an alternative meets a need for that.
pub fn Line.covers(self, id: LineId) -> Bool { @id == id or @replaces.has(id) }

// Two lines that replace each other are alternatives, and neither is an upgrade.
pub fn Line.is_upgrade_of(self, plain: Line) -> Bool {
  @replaces.has(plain.id) and not plain.replaces.has(@id)
}

// The line is this very one, or an upgrade of it.
pub fn Line.goes_by_rules_of(self, plain: Line) -> Bool {
  // The claims on an offer's rules use this too, so it mustn't let an alternative in.
  claim result == (@id == plain.id or (@replaces.has(plain.id) and not plain.replaces.has(@id)))

  @id == plain.id or @is_upgrade_of(plain)
}

// A line that both of these replace.
pub fn Line.shared_with(self, other: Line) -> LineId? {
  @replaces.first_where(id => other.replaces.has(id))
}

pub fn Line.replaces_directly(self) -> List<LineId> {
  @replaces.filter(id => not @inherited.has(id))
}

pub fn Line.conflicts_with(self, other: Line) -> Bool {
  (@rivals.has(other.id)
      or @replaces.has(other.id)
      or other.rivals.has(@id)
      or other.replaces.has(@id))
    and @id != other.id
}

// An included line isn't in the way of its own upgrade, since it steps aside for that.
pub fn Line.is_blocked_by(self, other: Line, level: Level) -> Bool {
  @conflicts_with(other) and not (other.is_included(level) and @covers(other.id))
}

pub fn is_covered(id: LineId, lines: [Line]) -> Bool { lines.any(line => line.covers(id)) }

// Whether these lines can be sold together: none conflict, and each has all that it needs.
pub fn fit_together(lines: [Line]) -> Bool {
  // This is worded without the helpers above, so that they can't be too strict or too lax.
  claim result == every line in lines {
    (every other in lines {
      other.id == line.id or (not line.rivals.has(other.id) and not line.replaces.has(other.id))
    })
      and every id in line.needs {
        any other in lines { other.id == id or other.replaces.has(id) }
      }
  }

  lines.all(line => lines.all(other => not line.conflicts_with(other)))
    and lines.all(line => line.needs.all(id => is_covered(id, lines)))
}

pub spec fn are_among(few: [Line], many: [Line]) -> Bool {
  every line in few { many.has(line) }
}

pub proof fn fit_in_any_order(lines: [Line], same: [Line]) {
  require fit_together(lines) and are_among(lines, same) and are_among(same, lines)
  claim fit_together(same)
}
