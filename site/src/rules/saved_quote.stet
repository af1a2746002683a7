// A quote as it's kept in storage or a file. Its claims are checked as it's read, and they mustn't
// get stricter when a Quote's do, or quotes that were saved earlier would no longer open.
import json { Json }
import ./bringing { refit, with_picks }
import ./fitting { keep_what_fits }
import ./line { Level, Line, LineId, Roles, are_among, fit_together, is_covered }
import ./offer { Offer, have_own_ids, included_in, upgrades_inherit }
import ./quote { Choice, Quote, scope_of }
import ./taking_on {
  are_rules_taken_on, needs_are_taken_on, rivals_are_taken_on, with_rules_taken_on,
}

pub type SavedOffer { lines: List<Line> }
  claim have_own_ids(@lines)
  claim upgrades_inherit(@lines)
  claim fit_as_entered(included_in(@lines, :basic))
  claim fit_as_entered(included_in(@lines, :standard))
  claim fit_as_entered(included_in(@lines, :full))

pub SavedOffer is Json

pub type SavedQuote { pub readonly offer: SavedOffer, choice: Choice }
  claim fit_as_entered(scope_of(@offer.lines, @choice))

pub SavedQuote is Json

pub fn SavedQuote.of(quote: Quote) -> SavedQuote {
  spec lines = quote.offer.lines
  proof what_fits_can_be_read(included_in(lines, :basic), lines)
  proof what_fits_can_be_read(included_in(lines, :standard), lines)
  proof what_fits_can_be_read(included_in(lines, :full), lines)
  proof what_fits_can_be_read(quote.scope(), lines)
  SavedQuote { offer: SavedOffer { lines: quote.offer.lines }, choice: quote.choice }
}

// Where a level breaks a rule that's newer than it, some of its included lines become extras.
pub fn SavedOffer.opened(self) -> Offer {
  // Every line is still there, as it was entered.
  claim are_same_work(result.lines, @lines)

  Offer(@lines) catch _ { mended(@lines) }
}

spec fn are_same_work(lines: [Line], saved: [Line]) -> Bool {
  lines.size == saved.size and every at, line in lines {
    line == Line { ..saved[at], roles: line.roles, needs: line.needs, rivals: line.rivals }
  }
}

fn mended(saved: [Line]) -> Offer {
  claim are_same_work(result.lines, saved)

  var lines = with_rules_taken_on(saved)
  for level in Level.all {
    invariant are_same_work(lines, saved)

    misfits = misfits_in(level, lines)
    lines = lines.map(line => if misfits.has(line.id) { as_extra(line, level) } else { line })
  }

  Offer(lines) catch _ { panic("a level fits together without its misfits") }
}

// `offer` is this quote's own, once it's opened. A line that became an extra there starts unticked,
// and so does an extra that no longer fits.
pub fn SavedQuote.opened_in(self, offer: Offer) -> Quote {
  claim result.offer == offer and result.level() == @choice.level
  claim every extra in result.extras() { @choice.picked.has(extra.id) }

  level = @choice.level
  was_included = included_in(@offer.lines, level).map(line => line.id)
  made_extra = offer.extras(level).map(line => line.id).filter(id => was_included.has(id))
  choice = with_picks(@choice, @choice.picked.filter(id => not made_extra.has(id)))
  Quote.checked(offer, choice) else refit(offer, choice, [])
}

// What opening a quote changed in it. The texts are lines' names.
pub type Mend = made_extra(Text, Level) | unticked(Text)
pub Mend is Json

pub fn Mend.message(self) -> Text {
  match self {
    :made_extra(name, level) => "{name} was included in {level.title}, and became an extra there."
    :unticked(name) => "{name} was unticked."
  }
}

pub fn SavedQuote.mends_in(self, opened: Quote) -> List<Mend> {
  var mends = List<Mend>()
  for level in Level.all {
    still_included = opened.offer.included(level).map(line => line.id)
    for line in included_in(@offer.lines, level) {
      if not still_included.has(line.id) { mends.push(:made_extra(line.name, level)) }
    }
  }

  for line in scope_of(@offer.lines, @choice) {
    if line.is_extra(@choice.level) and not opened.holds(line) { mends.push(:unticked(line.name)) }
  }

  mends
}

fn as_extra(line: Line, level: Level) -> Line {
  var roles = line.roles
  roles.set(level, :extra)
  Line { ..line, roles }
}

// The lines that a level can't go on including. It keeps as many as will fit, as if they were a
// client's picks, and tries the upgrades last.
fn misfits_in(level: Level, lines: [Line]) -> List<LineId> {
  included = included_in(lines, level)
  if fit_together(included) { return [] }

  all_extras = Offer(lines.map(line => Line { ..line, roles: Roles {} })) catch _ {
    panic("a level that includes nothing fits together")
  }

  picked = included.sorted_by(line => not line.replaces.is_empty()).map(line => line.id)
  kept = keep_what_fits(all_extras, Choice { level, picked }, []).choice.picked
  picked.filter(id => not kept.has(id))
}

// Whether each of these lines keeps the rules that were entered on it.
fn fit_as_entered(lines: [Line]) -> Bool {
  lines.all(
    line => line.requires.all(id => is_covered(id, lines))
      and not lines.any(
        other => other.id != line.id
          and (line.excludes.has(other.id) or line.replaces.has(other.id))
      )
  )
}

proof fn what_fits_can_be_read(sold: [Line], lines: [Line]) {
  require are_rules_taken_on(lines) and are_among(sold, lines) and fit_together(sold)
  claim fit_as_entered(sold)

  prove every line in sold {
    every id in line.requires { is_covered(id, sold) }
  } by {
    needs_are_taken_on(lines, line, line)
  }

  prove every line in sold {
    every other in sold { other.id == line.id or not line.excludes.has(other.id) }
  } by {
    rivals_are_taken_on(lines, line, line, other, other)
  }
}
