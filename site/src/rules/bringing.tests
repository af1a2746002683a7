import json
import random
import ./billing { Billing }
import ./changes { Effect }
import ./choosing { Wish, grant, under_offer }
import ./fixtures { after, ids, in_full, make_line, quote_of }
import ./line { Level, Roles }
import ./model { tangle_size, valid_picks_among }
import ./offer { Offer }
import ./preview { Preview }
import ./saved_quote { SavedQuote }

fn trail(picks: [LineId]) -> Text { picks.map(id => "{id}").join(">") }

// Each brought pick, as "1>2>3" where a tick of 1 brought 2, and that brought 3.
fn trails(quote: Quote) -> List<Text> {
  quote.choice.brought.map(it => trail([it.ticked] + it.through + [it.id])).sorted()
}

fn chain() -> List<Line> {
  [make_line(1, requires: [2]), make_line(2, requires: [3]), make_line(3)]
}

test "a tick brings what it adds, directly or through others, but nothing that was there" {
  expect trails(after(quote_of(chain()), [:add(1)])) == ["1>2", "1>2>3"]
  expect trails(after(quote_of(chain()), [:add(3), :add(1)])) == ["1>2"]
  expect trails(after(quote_of(chain()), [:add(2), :add(1)])) == ["2>3"]
}

test "what a tick needs by way of one of the client's own is brought for that tick" {
  lines = chain() + [make_line(4, replaces: [3], excludes: [1])]
  expect trails(after(quote_of(lines), [:add(4), :add(2), :add(1)])) == ["1>3"]
}

test "of lines that require each other, the one that was ticked is the client's own" {
  lines = [make_line(1, requires: [2]), make_line(2, requires: [1])]
  expect trails(after(quote_of(lines), [:add(2)])) == ["2>1"]
}

test "a tick that arrives when another tab has just added the extra makes only that one their own" {
  expect trails(after(quote_of(chain()), [:add(1), :add(1)])) == ["1>2", "1>2>3"]
  expect trails(after(quote_of(chain()), [:add(1), :add(3)])) == ["1>2"]
}

test "a change of level brings an extra for the pick that needs it, and the newest if several do" {
  lines = [
    make_line(1, requires: [2]),
    make_line(2, requires: [3]),
    in_full(make_line(3)),
    make_line(4),
    make_line(5, requires: [3]),
  ]
  full = after(quote_of(lines, level: :full), [:add(1), :add(4)])
  expect trails(after(full, [:move_to(:basic)])) == ["1>2", "1>2>3"]
  expect trails(after(full, [:add(5), :move_to(:basic)])) == ["1>2", "5>3"]
}

test "an alternative is brought for the pick that can't go with the included line" {
  lines = [
    in_full(make_line(1, replaces: [2])),
    make_line(2, replaces: [1]),
    make_line(3, excludes: [1]),
    make_line(4, requires: [1]),
  ]
  expect trails(after(quote_of(lines, level: :full), [:add(4), :add(3)])) == ["3>2"]
}

test "a level that includes an extra, or its bringer too, doesn't make it the client's own" {
  from = each(0..3)
  lines = chain().map(line => if line.id > from { in_full(line) } else { line })
  expect trails(after(quote_of(lines), [:add(1), :move_to(:full), :move_to(:basic)]))
    == ["1>2", "1>2>3"]
}

test "all that an extra brought is the client's own once a tick, a level or an edit loses it" {
  lines = chain() + [make_line(4, excludes: [1]), make_line(5, replaces: [2])]
  quote = after(quote_of(lines), [:add(1)])
  expect trails(after(quote, [:add(4)])) == [] and trails(after(quote, [:add(5)])) == []

  only_basic = [Line { ..lines[0], roles: Roles { full: :absent } }] + lines[1..]
  edited = under_offer(quote, Offer(only_basic))
  expect trails(edited) == ["1>2", "1>2>3"]
  expect trails(after(edited, [:move_to(:full), :move_to(:basic), :add(1)])) == []
  expect trails(under_offer(quote, Offer(lines[1..]))) == []
}

test "of what a lost extra brought, the level's own line is forgotten, and an extra stays" {
  lines = chain()[..2] + [in_full(make_line(3)), make_line(4, excludes: [1])]
  full = after(quote_of(lines), [:add(1), :move_to(:full)])
  rest = if each(true, false) {
    after(full, [:add(4), :drop(4)])
  } else {
    under_offer(full, Offer(lines[1..]))
  }

  expect rest.choice == Choice { level: :full, picked: [2] }
  expect trails(after(rest, [:move_to(:basic)])) == ["2>3"]
}

test "what's brought is saved, and a file's note about a line that isn't ticked is ignored" {
  quote = after(quote_of(chain()), [:add(2)])
  text = json.encode(SavedQuote.of(quote))
  saved = json.decode<SavedQuote>(text)
  expect saved.opened_in(quote.offer) == quote

  odd = json.decode<SavedQuote>(text.replace(`"ticked":2`, `"ticked":1`))
  expect trails(after(odd.opened_in(quote.offer), [:add(1)])) == []
}

fn extras_after(quote: Quote, wishes: [Wish]) -> List<LineId> { ids(after(quote, wishes).extras()) }

test "an untick takes back what was brought for any extra that it drops, and none of their own" {
  lines = chain() + [make_line(4, requires: [2, 5]), make_line(5)]
  expect extras_after(quote_of(lines), [:add(1), :drop(1)]) == []
  expect extras_after(quote_of(lines), [:add(3), :add(1), :drop(1)]) == [3]
  expect extras_after(quote_of(lines), [:add(2), :add(4), :drop(2)]) == []
}

test "a brought extra stays while another needs it, and then goes with that one" {
  lines = chain() + [make_line(4, requires: [2])]
  quote = after(quote_of(lines), [:add(1), :add(4), :drop(1)])
  expect ids(quote.extras()) == [2, 3, 4] and trails(quote) == ["4>2", "4>2>3"]
  expect extras_after(quote, [:drop(4)]) == []
}

test "a brought upgrade stays for an extra whose plain version it replaced" {
  lines = [
    make_line(1, requires: [2]),
    make_line(2),
    make_line(3, requires: [4]),
    make_line(4, replaces: [2]),
  ]
  expect extras_after(quote_of(lines), [:add(2), :add(1), :add(3), :drop(3)]) == [1, 4]
}

test "a brought upgrade goes if the included line will do, but not if that's in the way" {
  lines = [
    make_line(1, role: :included, replaces: [2]),
    make_line(2, replaces: [1]),
    make_line(3, requires: [1]),
    make_line(4, excludes: [1]),
    make_line(5, excludes: [1]),
  ]
  expect ids(after(quote_of(lines), [:add(4), :add(3), :drop(4)]).scope()) == [1, 3]
  expect ids(after(quote_of(lines), [:add(4), :add(5), :drop(4)]).scope()) == [2, 5]
}

test "what a level includes isn't ticked again on the way back if its bringer was unticked" {
  lines = chain().map(line => if line.id > 1 { in_full(line) } else { line })
  expect extras_after(quote_of(lines), [:add(1), :move_to(:full), :drop(1), :move_to(:basic)]) == []
  expect extras_after(quote_of(lines), [
    :add(3), :add(1), :move_to(:full), :drop(1), :move_to(:basic),
  ]) == [3]
}

test "an extra that the studio stops requiring still goes with its bringer, or with what it brought" {
  quote = under_offer(after(quote_of(chain()), [:add(1)]), Offer([make_line(1)] + chain()[1..]))
  expect extras_after(quote, [:drop(1)]) == [] and extras_after(quote, [:drop(2)]) == [1]
}

fn but(all: [LineId], some_of_them: [LineId]) -> List<LineId> {
  all.filter(id => not some_of_them.has(id))
}

// Checks an untick and its reasons against every set of extras. Returns the picks that it should
// have let go of, some of which may have had to stay.
fn check_untick(quote: Quote, id: LineId, bringers: Map<LineId, LineId>) -> List<LineId> {
  (lines, had) = (quote.offer.lines, ids(quote.extras()))
  possible = valid_picks_among(lines, quote.level(), but(had, [id]))
  most = possible[possible.size - 1]
  gone = but(had, most)
  let_go =
    quote.choice.picked.filter(pick => model.brought_for(bringers, pick).any(it => gone.has(it)))
  fewest = possible.first_where(picked => but(but(most, let_go), picked).is_empty())

  shown = Preview.of(quote, Billing {}, :drop(id)) else panic("an untick is never refused")
  has = ids(shown.after.extras())
  expect fewest == has
  expect but(shown.after.choice.picked, has) == but(quote.choice.picked, had + let_go)

  // The lines that go anyway have the reasons that they would if all were the client's own.
  all_own = quote_of(lines, picked: quote.choice.picked, level: quote.level())
  plain = Preview.of(all_own, Billing {}, :drop(id)) else panic("an untick is never refused")
  for change in shown.changes.filter(it => it.effect.section() == :drops) {
    line = change.line.id
    expect change.effect
      == if gone.has(line) {
        plain.changes.first_where(it => it.line.id == line)?.effect
      } else {
        some(Effect.came_with("L{model.brought_for(bringers, line)[0]}"))
      }
  }

  let_go
}

// The offer with one line's roles and requirements drawn afresh, if each level can still be sold.
fn edited(offer: Offer, id: LineId, edit rng: random.Rng) -> Offer {
  var lines = copy offer.lines
  drawn = model.tangled_lines(edit rng)[id]
  lines[id] = Line { ..lines[id], roles: drawn.roles, requires: drawn.requires }
  Offer(if model.can_sell_each_level(lines) { lines } else { offer.lines })
}

test "through any ticks, levels and edits, an untick takes back just what the model says" (
  seed: u32,
) {
  var rng = random.new(seed), bringers = Map<LineId, LineId>()
  var quote = Quote.plain(Offer(model.sellable_lines(edit rng)), :basic)
  for _ in 0..40 {
    (id, step) = (rng.below(tangle_size), rng.below(8))
    var asked = copy quote.choice.picked
    is_tick = step >= 3 and not asked.has(id)
    next = match step {
      0 => under_offer(quote, edited(quote.offer, id, edit rng))
      1 | 2 => after(quote, [:move_to(Level.all[id % 3])])
      _ if is_tick => {
        asked.push(id)
        grant(quote, :add(id)) else continue
      }
      else => {
        if not ids(quote.extras()).has(id) { continue }
        asked = but(asked, check_untick(quote, id, bringers))
        after(quote, [:drop(id)])
      }
    }

    // A pick stays brought until it, or any that it was brought for, is lost.
    (earlier, kept) = (copy bringers, next.choice.picked.filter(pick => asked.has(pick)))
    bringers.retain((pick, _) => but(model.brought_for(earlier, pick) + [pick], kept).is_empty())

    // One that the level includes is then forgotten, and is otherwise remembered.
    for pick in asked {
      if model.role_in(next.offer.lines[pick], next.level()) != :included { continue }
      expect kept.has(pick) == but(model.brought_for(earlier, pick), kept).is_empty()
    }

    // Each extra that's there unasked is brought, for one that can't be sold without it.
    has = ids(next.extras())
    for extra in but(has, asked) {
      noted = next.choice.brought.first_where(it => it.id == extra) else panic("it was brought")
      bringer = noted.through.last() else noted.ticked
      expect has.has(bringer) and (noted.ticked == id or not is_tick)
      expect valid_picks_among(next.offer.lines, next.level(), but(has, [extra]))
        .all(picked => not picked.has(bringer))
      bringers[extra] = bringer
    }

    expect trails(next)
      == bringers.keys().map(pick => trail(model.brought_for(bringers, pick) + [pick])).sorted()
    quote = next
  }
}

test "whatever the client ticks, unticking all of it leaves no extra, unless a tick lost one" (
  seed: u32,
  level: Level,
) {
  var rng = random.new(seed), ticks = List<LineId>()
  var quote = Quote.plain(Offer(model.sellable_lines(edit rng)), level)
  for _ in 0..tangle_size {
    id = rng.below(tangle_size)
    next = grant(quote, :add(id)) else continue
    if not quote.choice.picked.has(id) and but(quote.choice.picked, next.choice.picked).is_empty() {
      ticks.push(id)
      quote = next
    }
  }

  rng.shuffle(edit ticks)
  expect extras_after(quote, ticks.map(id => Wish.drop(id))) == []
}
