// Keeps track of the extras that the page added unasked, so that an untick can take them back.
import ./fitting { keep_what_fits }
import ./line { Line, LineId, is_covered }
import ./quote { Brought, Quote }

// `rest` is what an untick leaves of `before`, and this takes off it what was brought for the picks
// that went. An extra that another can't do without stays, as brought for that one.
pub fn taken_back(before: Quote, rest: Quote) -> Quote {
  picked = rest.choice.picked
  leaving = before.choice.brought
    .filter(it => picked.has(it.id) and not it.is_among(picked))
    .map(it => it.id)
  if leaving.is_empty() { return rest }

  staying = rest.choice.with_picks(picked.filter(id => not leaving.has(id)))
  Quote.checked(rest.offer, staying)
    else with_bringers(keep_what_fits(rest.offer, staying, leaving), staying.picked)
}

// Notes each extra that isn't `asked` as brought for one that can't do without it, trying the
// newest pick first. After a tick, they're all put down to the extra that was `ticked`.
pub fn with_bringers(quote: Quote, asked: [LineId], ticked: LineId? = none) -> Quote {
  if quote.choice.picked.all(id => asked.has(id)) { return quote }

  (extras, included) = (quote.extras(), quote.offer.included(quote.level()))
  var unexplained = extras.filter(line => not asked.has(line.id))
  var waiting = asked
    .filter(id => ticked is none or ticked == id)
    .filter_map(id => extras.first_where(line => line.id == id))
    .reversed()
  var brought = quote.choice.brought
  while waiting.pop() is some(bringer) {
    needed = unexplained.filter(extra => is_there_for(extra, bringer, included))
    brought += needed.map(extra => brought_for(bringer.id, extra.id, brought))
    unexplained.retain(extra => not needed.has(extra))
    waiting += needed
  }

  // A tick can also need an extra by way of one that the client had already.
  if ticked is some(id) {
    brought += unexplained.map(extra => Brought { id: extra.id, ticked: id })
  }

  quote.with_brought(brought)
}

// The extra meets a need of the line's that the level doesn't, or stands in for an included line
// that it can't go with.
fn is_there_for(extra: Line, line: Line, included: [Line]) -> Bool {
  line.needs.any(id => extra.covers(id) and not is_covered(id, included))
    or included.any(plain => extra.covers(plain.id) and line.conflicts_with(plain))
}

fn brought_for(bringer: LineId, id: LineId, so_far: [Brought]) -> Brought {
  match so_far.first_where(it => it.id == bringer) {
    some(earlier) => Brought { id, ticked: earlier.ticked, through: earlier.through + [bringer] }
    none => Brought { id, ticked: bringer }
  }
}
