// What the client is told about a wish before it's granted.
import ./billing { Billing }
import ./changes { Change, Section, changes_between, changes_of_untick, lists_every_move }
import ./choosing { Wish, grant, without_extra }
import ./line { Level, LineId }
import ./price { Money }
import ./quote { Quote }
import ./totals { Adjustment, Totals }

pub data Preview {
  wish: Wish,
  before: Quote,
  after: Quote,
  changes: List<Change>,
  was: Totals,
  now: Totals,
}

// Returns none if the wish can't be granted, and then reach.stet's `obstacle_to` says why.
pub fn Preview.of(quote: Quote, billing: Billing, wish: Wish) -> Preview? {
  // It shows the very quote that granting the wish gives.
  claim (result is none) == (grant(quote, wish) is none)
  claim if result is some(preview) {
    preview.wish == wish and preview.before == quote and grant(quote, wish) == preview.after
  }

  // Its totals are what the client would pay for each quote, and its rows lead from one to the
  // other.
  claim if result is some(preview) {
    preview.was == Totals.of(quote, billing) and preview.now == Totals.of(preview.after, billing)
  }

  claim if result is some(preview) {
    preview.was.total
        + preview.changes.sum(change => change.after - change.before)
        + preview.adjusted().sum(it => preview.now.added_by(it) - preview.was.added_by(it))
      == preview.now.total
  }

  claim if result is some(preview) { lists_every_move(preview.changes, quote, preview.after) }

  after = try grant(quote, wish)
  changes = match wish {
    :drop(id) => changes_of_untick(quote, without_extra(quote, id), after)
    :add(_) | :move_to(_) => changes_between(quote, after)
  }

  (was, now) = (Totals.of(quote, billing), Totals.of(after, billing))
  Preview { wish, before: quote, after, changes, was, now }
}

pub fn Preview.difference(self) -> Money { @now.total - @was.total }

// The discounts and the tax that would change. They're listed, but they aren't side effects.
pub fn Preview.adjusted(self) -> List<Adjustment> {
  Adjustment.all.filter(it => @now.added_by(it) != @was.added_by(it))
}

// The lines that would come, go or turn into extras without the client having asked for that.
pub fn Preview.side_effects(self) -> List<Change> {
  @changes.filter(change => @is_side_effect(change))
}

// The page only asks first if there are side effects, so without any, no other line may come or go.
pub proof fn a_tick_hides_no_surprise(
  quote: Quote,
  billing: Billing,
  id: LineId,
  preview: Preview,
) {
  require preview.wish == :add(id) or preview.wish == :drop(id)
  require Preview.of(quote, billing, preview.wish) == preview

  claim every line in quote.offer.lines {
    if line.id != id and quote.holds(line) != preview.after.holds(line) {
      any change in preview.side_effects() { change.line == line }
    }
  }
}

// Nor may a change of level bill an extra that was never ticked, or lose one that the client has.
pub proof fn a_move_hides_no_surprise(
  quote: Quote,
  billing: Billing,
  level: Level,
  preview: Preview,
) {
  require Preview.of(quote, billing, :move_to(level)) == preview

  claim every extra in preview.after.extras() {
    quote.choice.picked.has(extra.id)
      or any change in preview.side_effects() { change.line == extra }
  }

  claim every extra in quote.extras() {
    preview.after.holds(extra) or any change in preview.side_effects() { change.line == extra }
  }

  // An extra that isn't ticked was either off the quote or included, so the preview lists it.
  prove every extra in preview.after.extras() {
    preview.after.holds(extra)
      and not extra.is_included(level)
      and (quote.choice.picked.has(extra.id)
        or not quote.holds(extra)
        or extra.is_included(quote.level()))
  }

  prove every extra in preview.after.extras() {
    quote.choice.picked.has(extra.id) or any change in preview.changes { change.line == extra }
  }

  // And one that's lost wasn't included, so the preview lists it among what's dropped.
  prove every extra in quote.extras() {
    quote.offer.lines.has(extra) and quote.holds(extra) and not extra.is_included(quote.level())
  }

  prove every extra in quote.extras() {
    preview.after.holds(extra) or any change in preview.changes {
      change.line == extra and change.effect.section() == :drops
    }
  }
}

// The names of the lines that it also adds, or also drops.
pub fn Preview.also(self, section: Section) -> List<Text> {
  @side_effects()
    .filter(change => change.effect.section() == section)
    .map(change => change.line.name)
}

fn Preview.is_side_effect(self, change: Change) -> Bool {
  if change.effect.section() is :adds | :drops { return not @is_asked_for(change) }
  change.line.is_extra(@after.level()) and not @before.choice.picked.has(change.line.id)
}

fn Preview.is_asked_for(self, change: Change) -> Bool {
  match @wish {
    :add(id) | :drop(id) => change.line.id == id
    :move_to(level) => change.line.is_included(
      if change.effect.section() == :adds { level } else { @before.level() }
    )
  }
}
