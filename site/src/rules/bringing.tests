import json
import ./choosing { Wish, grant, under_offer }
import ./helpers { ids, make_line, quote_of }
import ./line { Roles }
import ./offer { Offer }
import ./saved_quote { SavedQuote }

fn after(quote: Quote, wishes: [Wish]) -> Quote {
  var next = quote
  for wish in wishes { next = grant(next, wish) else panic("it can be granted") }
  next
}

// Each brought pick, as "1>2>3" where a tick of 1 brought 2, and that brought 3.
fn trails(quote: Quote) -> List<Text> {
  quote.choice.brought
    .map(it => ([it.ticked] + it.through + [it.id]).map(id => "{id}").join(">"))
    .sorted()
}

fn in_full(line: Line) -> Line { Line { ..line, roles: Roles { full: :included } } }

fn chain() -> List<Line> {
  [make_line(1, requires: [2]), make_line(2, requires: [3]), make_line(3)]
}

test "a tick brings what it adds, directly or through others, but nothing that was there" {
  expect trails(after(quote_of(chain()), [:add(1)])) == ["1>2", "1>2>3"]
  expect trails(after(quote_of(chain()), [:add(3), :add(1)])) == ["1>2"]
  expect trails(after(quote_of(chain()), [:add(2), :add(1)])) == ["2>3"]
}

test "of lines that require each other, the one that was ticked is the client's own" {
  lines = [make_line(1, requires: [2]), make_line(2, requires: [1])]
  expect trails(after(quote_of(lines), [:add(2)])) == ["2>1"]
}

test "a tick that arrives when another tab has just added the extra makes only that one their own" {
  expect trails(after(quote_of(chain()), [:add(1), :add(1)])) == ["1>2", "1>2>3"]
  expect trails(after(quote_of(chain()), [:add(1), :add(3)])) == ["1>2"]
}

test "a change of level brings an extra for the pick that needs it, and the newest if several do" {
  lines = [
    make_line(1, requires: [2]),
    make_line(2, requires: [3]),
    in_full(make_line(3)),
    make_line(4),
    make_line(5, requires: [3]),
  ]
  full = after(quote_of(lines, level: :full), [:add(1), :add(4)])
  expect trails(after(full, [:move_to(:basic)])) == ["1>2", "1>2>3"]
  expect trails(after(full, [:add(5), :move_to(:basic)])) == ["1>2", "5>3"]
}

test "an alternative is brought for the pick that can't go with the included line" {
  lines = [
    in_full(make_line(1, replaces: [2])),
    make_line(2, replaces: [1]),
    make_line(3, excludes: [1]),
    make_line(4, requires: [1]),
  ]
  expect trails(after(quote_of(lines, level: :full), [:add(4), :add(3)])) == ["3>2"]
}

test "a level that includes an extra, or its bringer too, doesn't make it the client's own" {
  from = each(0..3)
  lines = chain().map(line => if line.id > from { in_full(line) } else { line })
  expect trails(after(quote_of(lines), [:add(1), :move_to(:full), :move_to(:basic)]))
    == ["1>2", "1>2>3"]
}

test "all that an extra brought is the client's own once a tick, a level or an edit loses it" {
  lines = chain() + [make_line(4, excludes: [1]), make_line(5, replaces: [2])]
  quote = after(quote_of(lines), [:add(1)])
  expect trails(after(quote, [:add(4)])) == [] and trails(after(quote, [:add(5)])) == []

  only_basic = [Line { ..lines[0], roles: Roles { full: :absent } }] + lines[1..]
  edited = under_offer(quote, Offer(only_basic))
  expect trails(edited) == ["1>2", "1>2>3"]
  expect trails(after(edited, [:move_to(:full), :move_to(:basic), :add(1)])) == []
  expect trails(under_offer(quote, Offer(lines[1..]))) == []
}

test "what's brought is saved, and a file's note about a line that isn't ticked is ignored" {
  quote = after(quote_of(chain()), [:add(2)])
  text = json.encode(SavedQuote.of(quote))
  saved = json.decode<SavedQuote>(text)
  expect saved.opened_in(quote.offer) == quote

  odd = json.decode<SavedQuote>(text.replace(`"ticked":2`, `"ticked":1`))
  expect trails(after(odd.opened_in(quote.offer), [:add(1)])) == []
}

fn extras_after(quote: Quote, wishes: [Wish]) -> List<LineId> { ids(after(quote, wishes).extras()) }

test "an untick takes back what was brought for any extra that it drops, and none of their own" {
  lines = chain() + [make_line(4, requires: [2, 5]), make_line(5)]
  expect extras_after(quote_of(lines), [:add(1), :drop(1)]) == []
  expect extras_after(quote_of(lines), [:add(3), :add(1), :drop(1)]) == [3]
  expect extras_after(quote_of(lines), [:add(2), :add(4), :drop(2)]) == []
}

test "a brought extra stays while another needs it, and then goes with that one" {
  lines = chain() + [make_line(4, requires: [2])]
  quote = after(quote_of(lines), [:add(1), :add(4), :drop(1)])
  expect ids(quote.extras()) == [2, 3, 4] and trails(quote) == ["4>2", "4>2>3"]
  expect extras_after(quote, [:drop(4)]) == []
}

test "a brought upgrade stays for an extra whose plain version it replaced" {
  lines = [
    make_line(1, requires: [2]),
    make_line(2),
    make_line(3, requires: [4]),
    make_line(4, replaces: [2]),
  ]
  expect extras_after(quote_of(lines), [:add(2), :add(1), :add(3), :drop(3)]) == [1, 4]
}

test "a brought upgrade goes if the included line will do, but not if that's in the way" {
  lines = [
    make_line(1, role: :included, replaces: [2]),
    make_line(2, replaces: [1]),
    make_line(3, requires: [1]),
    make_line(4, excludes: [1]),
    make_line(5, excludes: [1]),
  ]
  expect ids(after(quote_of(lines), [:add(4), :add(3), :drop(4)]).scope()) == [1, 3]
  expect ids(after(quote_of(lines), [:add(4), :add(5), :drop(4)]).scope()) == [2, 5]
}

test "what a level includes isn't ticked again on the way back if its bringer was unticked" {
  lines = chain().map(line => if line.id > 1 { in_full(line) } else { line })
  expect extras_after(quote_of(lines), [:add(1), :move_to(:full), :drop(1), :move_to(:basic)]) == []
  expect extras_after(quote_of(lines), [
    :add(3), :add(1), :move_to(:full), :drop(1), :move_to(:basic),
  ]) == [3]
}

test "an extra that the studio stops requiring still goes with its bringer, or with what it brought" {
  quote = under_offer(after(quote_of(chain()), [:add(1)]), Offer([make_line(1)] + chain()[1..]))
  expect extras_after(quote, [:drop(1)]) == [] and extras_after(quote, [:drop(2)]) == [1]
}
