// The lines that a studio offers, in the order that the client reads them.
import ./line { Level, Line, LineId, fit_together, is_covered }
import ./taking_on { are_rules_taken_on, with_rules_taken_on }

pub type Offer { pub readonly lines: List<Line> }
  claim have_own_ids(@lines)
  claim upgrades_inherit(@lines)
  claim are_rules_taken_on(@lines)
  // Each level can be sold as it stands, so there's always a quote to fall back on.
  claim fit_together(included_in(@lines, :basic))
  claim fit_together(included_in(@lines, :standard))
  claim fit_together(included_in(@lines, :full))

// Why some lines don't make an offer. The texts are lines' names.
pub type Flaw =
  | shared_id
  | broken_chain(upgrade: Text, plain: Text)
  | conflict(level: Level, first: Text, second: Text)
  | unmet(level: Level, line: Text, required: Text)

pub fn Flaw.message(self) -> Text {
  match self {
    :shared_id => "Two lines have the same number."
    :broken_chain(upgrade, plain) =>
      "{upgrade} replaces {plain}, but not all that {plain} replaces."
    :conflict(level, first, second) =>
      "{level.title} would include both {first} and {second}, which can't go together."
    :unmet(level, line, required) =>
      "{level.title} would include {line} without {required}, which it requires."
  }
}

pub fn Offer.empty() -> Offer { Offer { lines: [] } }

pub fn Offer.new(entered: [Line]) -> Offer {
  spec all = with_rules_taken_on(entered)
  claim succeeds
    == (have_own_ids(all)
      and upgrades_inherit(all)
      and every level: Level { fit_together(included_in(all, level)) })
  claim if succeeds { result.lines == all }

  lines = with_rules_taken_on(entered)
  if not have_own_ids(lines) { fail Flaw.shared_id }
  if not upgrades_inherit(lines) { fail find_broken_chain(lines) }
  check_level(lines, :basic)
  check_level(lines, :standard)
  check_level(lines, :full)
  Offer { lines }
}

pub fn Offer.line(self, id: LineId) -> Line? { @lines.first_where(line => line.id == id) }

pub fn Offer.included(self, level: Level) -> List<Line> { included_in(@lines, level) }

pub fn Offer.extras(self, level: Level) -> List<Line> {
  @lines.filter(line => line.is_extra(level))
}

pub fn Offer.names(self, ids: [LineId]) -> List<Text> {
  @lines.filter(line => ids.has(line.id)).map(line => line.name)
}

// The rivals that a card or a preview names. It's only for display, and the rule is `Line.rivals`.
// It leaves out those that the level doesn't offer. Where one of the two replaces the other, that's
// said already, so it's left out too, unless an exclusion was entered.
pub fn Offer.rivals_to_name(self, line: Line, level: Level) -> List<Line> {
  @lines
    .filter(other => other.roles.at(level) != :absent and line.rivals.has(other.id))
    .filter(
      other => line.excludes.has(other.id)
        or other.excludes.has(line.id)
        or not (line.covers(other.id) or other.covers(line.id))
    )
}

pub proof fn ids_tell_lines_apart(offer: Offer, line: Line, other: Line) {
  require offer.lines.has(line) and offer.lines.has(other)
  claim (line.id == other.id) == (line == other)
}

pub proof fn upgrades_cover_what_they_inherit(
  offer: Offer,
  upgrade: Line,
  plain: Line,
  id: LineId,
) {
  require offer.lines.has(upgrade) and offer.lines.has(plain)
  require upgrade.covers(plain.id) and plain.replaces.has(id)
  claim upgrade.covers(id)
}

pub fn have_own_ids(lines: [Line]) -> Bool {
  lines.all(line => lines.count(other => other.id == line.id) == 1)
}

// An upgrade of an upgrade replaces the original too, or else a client could be sold both.
pub fn upgrades_inherit(lines: [Line]) -> Bool {
  lines.all(upgrade => lines.all(plain => not breaks_chain(upgrade, plain)))
}

fn breaks_chain(upgrade: Line, plain: Line) -> Bool {
  upgrade.replaces.has(plain.id) and not plain.replaces.all(id => upgrade.covers(id))
}

fn find_broken_chain(lines: [Line]) -> Flaw {
  for upgrade in lines {
    if lines.first_where(line => breaks_chain(upgrade, line)) is some(plain) {
      return :broken_chain(upgrade.name, plain.name)
    }
  }

  panic("upgrades that don't inherit have a broken chain")
}

pub fn included_in(lines: [Line], level: Level) -> List<Line> {
  lines.filter(line => line.is_included(level))
}

fn check_level(lines: [Line], level: Level) {
  if not fit_together(included_in(lines, level)) { fail find_flaw(lines, level) }
}

fn find_flaw(lines: [Line], level: Level) -> Flaw {
  included = included_in(lines, level)
  for line in included {
    if included.first_where(other => line.conflicts_with(other)) is some(rival) {
      return :conflict(level, line.name, rival.name)
    }

    if line.needs.first_where(id => not is_covered(id, included)) is some(missing) {
      required = lines.first_where(other => other.id == missing)?.name else "a deleted line"
      return :unmet(level, line.name, required)
    }
  }

  panic("lines that don't fit together have a conflict or an unmet need")
}
