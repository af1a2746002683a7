// Works out on whose account the page added each extra that the client didn't ask for.
import ./line { Line, LineId, is_covered }
import ./quote { Brought, Quote }

// Notes each extra that isn't `asked` as brought for one that can't do without it. The newest pick
// is followed first, so all that a tick adds is put down to that tick.
pub fn with_bringers(quote: Quote, asked: [LineId]) -> Quote {
  if quote.choice.picked.all(id => asked.has(id)) { return quote }

  (extras, included) = (quote.extras(), quote.offer.included(quote.level()))
  var unexplained = extras.filter(line => not asked.has(line.id))
  var waiting = asked.filter_map(id => extras.first_where(line => line.id == id)).reversed()
  var brought = quote.choice.brought
  while waiting.pop() is some(bringer) {
    needed = unexplained.filter(extra => is_there_for(extra, bringer, included))
    brought += needed.map(extra => brought_for(bringer.id, extra.id, brought))
    unexplained.retain(extra => not needed.has(extra))
    waiting += needed
  }

  quote.with_brought(brought)
}

// The extra meets a need of the line's that the level doesn't, or stands in for an included line
// that it can't go with.
fn is_there_for(extra: Line, line: Line, included: [Line]) -> Bool {
  line.needs.any(id => extra.covers(id) and not is_covered(id, included))
    or included.any(plain => extra.covers(plain.id) and line.conflicts_with(plain))
}

fn brought_for(bringer: LineId, id: LineId, so_far: [Brought]) -> Brought {
  match so_far.first_where(it => it.id == bringer) {
    some(earlier) => Brought { id, ticked: earlier.ticked, through: earlier.through + [bringer] }
    none => Brought { id, ticked: bringer }
  }
}
