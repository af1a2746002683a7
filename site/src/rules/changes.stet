// How one quote differs from another, line by line. That's the preview of a tick, and it's also the
// running summary, which compares the quote with its plain level.
import ./bill { Bill }
import ./line { Line, is_covered }
import ./price { Money }
import ./quote { Quote }

// What an extra does for the rest of its quote. The texts are lines' names.
pub type Purpose =
  | required_by(Text)
  | meets_need(plain: Text, needy: Text)
  | avoids_conflict(plain: Text, rival: Text)

// The texts are the names of the lines that are the cause.
pub type Effect =
  | added
  | added_for(Purpose)
  | comes_with_level
  | restored
  | becomes_included
  | becomes_extra(Purpose?)
  | dropped
  | replaced_by(Text)
  | conflicts_with(Text)
  | same_work(rival: Text, plain: Text)
  | lacks(Text)
  | came_with(Text)
  | not_in_level
  | repriced

pub table Section | title: Str {
  adds            | "Adds"
  drops           | "Drops"
  reprices        | "Reprices"
  keeps           | "Keeps"
}

pub fn Effect.section(self) -> Section {
  match self {
    :added | :added_for(_) | :comes_with_level | :restored => :adds
    :dropped
      | :replaced_by(_)
      | :conflicts_with(_)
      | :same_work(_, _)
      | :lacks(_)
      | :came_with(_)
      | :not_in_level => :drops
    :repriced => :reprices
    :becomes_included | :becomes_extra(_) => :keeps
  }
}

// `before` and `after` are what the line comes to on each quote, or zero where it's not on one.
pub data Change { line: Line, effect: Effect, before: Money, after: Money }

pub fn Change.difference(self) -> Money { @after - @before }

pub fn changes_between(before: Quote, after: Quote) -> List<Change> {
  require before.offer == after.offer

  // The changes that are listed account for every cent of the difference.
  claim result.sum(change => change.after - change.before)
    == Bill.of(after).subtotal - Bill.of(before).subtotal

  claim lists_every_move(result, before, after)

  (old_work, new_work) = (Bill.of(before).work, Bill.of(after).work)
  var changes = List<Change>()
  lines = before.offer.lines
  for at, line in lines {
    invariant changes.sum(change => change.after - change.before)
      == lines[..at].sum(it => amount_on(after, it, new_work))
        - lines[..at].sum(it => amount_on(before, it, old_work))
    invariant every done in lines[..at] {
      stays_put(done, before, after) or any change in changes { change.line == done }
    }

    invariant every change in changes {
      is_in_right_section(change.effect, change.line, before, after)
    }

    (was, now) = (amount_on(before, line, old_work), amount_on(after, line, new_work))
    effect = effect_on(line, before, after)
    if effect != :repriced or was != now {
      changes.push(Change { line, effect, before: was, after: now })
    }
  }

  proof amounts_add_up(before)
  proof amounts_add_up(after)
  changes
}

// `rest` is what the untick leaves before it takes back what was brought. A line that's gone by
// then is explained by that quote, or it could be said to lack a line that only went because it
// did.
pub fn changes_of_untick(before: Quote, rest: Quote, after: Quote) -> List<Change> {
  require before.offer == after.offer
  claim result.sum(change => change.after - change.before)
    == Bill.of(after).subtotal - Bill.of(before).subtotal

  claim lists_every_move(result, before, after)

  changes_between(before, after).map(change => {
    if change.effect.section() != :drops { return change }
    Change { ..change, effect: why_unticked(change.line, before, rest) }
  })
}

// Every line that moves is listed, and just those that come or go are said to be added or dropped.
pub spec fn lists_every_move(changes: [Change], before: Quote, after: Quote) -> Bool {
  changes.all(change => is_in_right_section(change.effect, change.line, before, after))
    and every line in before.offer.lines {
      stays_put(line, before, after) or any change in changes { change.line == line }
    }
}

// The line neither comes nor goes, nor moves between the level's own lines and the extras.
spec fn stays_put(line: Line, before: Quote, after: Quote) -> Bool {
  before.holds(line) == after.holds(line)
    and if after.holds(line) {
      line.is_included(before.level()) == line.is_included(after.level())
    }
}

spec fn is_in_right_section(effect: Effect, line: Line, before: Quote, after: Quote) -> Bool {
  (effect.section() == :adds) == (after.holds(line) and not before.holds(line))
    and (effect.section() == :drops) == (before.holds(line) and not after.holds(line))
}

proof fn amounts_add_up(quote: Quote) {
  spec bill = Bill.of(quote)
  claim bill.subtotal == quote.offer.lines.sum(line => amount_on(quote, line, bill.work))

  filter_sum(quote.offer.lines, line => quote.holds(line), line => line.price.on(bill.work).units)
}

fn amount_on(quote: Quote, line: Line, work: Money) -> Money {
  if quote.holds(line) { line.price.on(work) } else { 0 }
}

fn effect_on(line: Line, before: Quote, after: Quote) -> Effect {
  claim is_in_right_section(result, line, before, after)
  claim (result == :repriced) == stays_put(line, before, after)

  (was_held, is_held) = (before.holds(line), after.holds(line))
  if is_held and not was_held { return why_added(line, before, after) }
  if was_held and not is_held { return why_dropped(line, before, after) }

  is_included = line.is_included(after.level())
  if not is_held or is_included == line.is_included(before.level()) { return :repriced }
  if is_included { :becomes_included } else { :becomes_extra(purpose_of(line, after)) }
}

fn why_added(line: Line, before: Quote, after: Quote) -> Effect {
  if line.is_included(after.level()) {
    return if line.is_included(before.level()) { :restored } else { :comes_with_level }
  }

  if purpose_of(line, after) is some(purpose) { :added_for(purpose) } else { :added }
}

fn purpose_of(extra: Line, quote: Quote) -> Purpose? {
  others = quote.scope().filter(line => line.id != extra.id)
  if others.first_where(line => line.needs.has(extra.id)) is some(needy) {
    return :required_by(needy.name)
  }

  replaced = quote.offer.lines.filter(line => extra.replaces.has(line.id))
  for plain in replaced.filter(line => line.is_included(quote.level())) {
    rivals = quote.offer.rivals_to_name(plain, quote.level())
    if rivals.first_where(line => others.has(line)) is some(rival) {
      return :avoids_conflict(plain.name, rival.name)
    }
  }

  for plain in replaced {
    if others.first_where(line => line.needs.has(plain.id)) is some(needy) {
      return :meets_need(plain.name, needy.name)
    }
  }

  none
}

fn why_unticked(line: Line, before: Quote, rest: Quote) -> Effect {
  claim result.section() == :drops

  if rest.holds(line)
      and before.choice.brought.first_where(it => it.id == line.id) is some(brought)
      and before.offer.line(brought.ticked) is some(ticked) {
    return :came_with(ticked.name)
  }

  why_dropped(line, before, rest)
}

fn why_dropped(line: Line, before: Quote, after: Quote) -> Effect {
  if after.replacement_for(line.id) is some(upgrade) { return :replaced_by(upgrade.name) }
  if line.is_included(before.level()) or not line.is_extra(after.level()) { return :not_in_level }

  scope = after.scope()
  if scope.first_where(other => line.is_blocked_by(other, after.level())) is some(rival) {
    if not line.covers(rival.id)
        and line.shared_with(rival) is some(id)
        and after.offer.line(id) is some(plain) {
      return :same_work(rival.name, plain.name)
    }

    return :conflicts_with(rival.name)
  }

  missing = after.offer.names(line.needs.filter(id => not is_covered(id, scope)))
  if missing.first() is some(name) { :lacks(name) } else { :dropped }
}
