import random
import ./changes { Effect, Purpose }
import ./fixtures { drawn_quote, in_full, make_line, quote_of, with_old_picks }
import ./line { Line, LineId, Roles }
import ./model { are_rivals, required_by }

fn preview(quote: Quote, wish: Wish) -> Preview {
  Preview.of(quote, Billing {}, wish) else panic("it can be granted")
}

fn effects(quote: Quote, wish: Wish) -> List<(LineId, Effect)> {
  preview(quote, wish).changes.map(change => (change.line.id, change.effect))
}

test "each change comes with its reason" {
  lines = [
    make_line(1, role: :included),
    make_line(2, price: :fixed(500), replaces: [1]),
    make_line(3, requires: [2], excludes: [4]),
    make_line(4),
    make_line(5, requires: [4]),
    make_line(6, role: :included, price: :percent(10)),
  ]
  quote = quote_of(lines, picked: [4, 5])
  expect effects(quote, :add(3)) == [
    (1, :replaced_by("L2")),
    (2, :added_for(:required_by("L3"))),
    (3, :added),
    (4, :conflicts_with("L3")),
    (5, :lacks("L4")),
    (6, :repriced),
  ]

  shown = preview(quote, :add(3))
  expect shown.was.total == 330 and shown.now.total == 660
  expect shown.side_effects().map(change => change.line.id) == [1, 2, 4, 5]
}

test "what an untick takes back came with the ticked extra, and other lines keep their reasons" {
  lines = [make_line(1, requires: [2]), make_line(2, requires: [3, 4]), make_line(3), make_line(4)]
  quote = preview(quote_of(lines), :add(1)).after
  came = Effect.came_with("L1")
  expect effects(quote, :drop(1)) == [(1, :dropped), (2, came), (3, came), (4, came)]
  expect effects(quote, :drop(2)) == [(1, :lacks("L2")), (2, :dropped), (3, came), (4, came)]
  expect effects(quote, :drop(4))
    == [(1, :lacks("L2")), (2, :lacks("L4")), (3, came), (4, :dropped)]
  expect preview(quote, :drop(1)).also(:drops) == ["L2", "L3", "L4"]
}

test "a level's own lines aren't side effects of moving to it, but a lost extra is" {
  lines = [
    in_full(make_line(1)),
    in_full(make_line(2)),
    Line { ..make_line(3), roles: Roles { full: :absent } },
    Line { ..make_line(4), roles: Roles { basic: :included } },
  ]
  quote = quote_of(lines, picked: [2, 3])
  expect effects(quote, :move_to(:full))
    == [(1, :comes_with_level), (2, :becomes_included), (3, :not_in_level), (4, :not_in_level)]
  expect preview(quote, :move_to(:full)).side_effects().map(change => change.line.id) == [3]
}

test "a line that costs nothing is still listed when it comes or goes" {
  expect effects(quote_of([make_line(1, price: :fixed(0))]), :add(1)) == [(1, :added)]
}

fn every_wish(quote: Quote) -> List<Wish> {
  Level.all.map(level => Wish.move_to(level))
    + quote.offer.lines.map(line => Wish.add(line.id))
    + quote.extras().map(line => Wish.drop(line.id))
}

fn named(lines: [Line], name: Str) -> Line {
  lines.first_where(line => line.name == name) else panic("a reason names the wrong line")
}

fn serves(extra: Line, purpose: Purpose, lines: [Line], sold: [Line]) -> Bool {
  others = sold.filter(line => line != extra)
  replaced = lines.filter(line => extra.replaces.has(line.id))
  match purpose {
    :required_by(needy) => required_by(lines, named(others, needy)).has(extra.id)
    :meets_need(plain, needy) =>
      required_by(lines, named(others, needy)).has(named(replaced, plain).id)
    :avoids_conflict(plain, rival) =>
      are_rivals(lines, named(replaced, plain), named(others, rival))
  }
}

test "each line that comes or goes unasked has a reason, and every reason is true" (seed: u32) {
  var rng = random.new(seed)
  drawn = drawn_quote(edit rng)
  quote = if each(false, true) { with_old_picks(drawn) } else { drawn }
  lines = quote.offer.lines
  for wish in every_wish(quote) {
    shown = Preview.of(quote, Billing {}, wish) else continue
    level = shown.after.choice.level
    sold = model.scope(lines, level, shown.after.choice.picked)
    for change in shown.changes {
      line = change.line
      role = model.role_in(line, level)
      match change.effect {
        :added => expect wish == :add(line.id) or quote.choice.picked.has(line.id)
        :dropped => expect wish == :drop(line.id)
        :added_for(purpose) => expect serves(line, purpose, lines, sold)
        :replaced_by(upgrade) => expect named(sold, upgrade).replaces.has(line.id)
        :conflicts_with(rival) => {
          other = named(sold, rival)
          expect are_rivals(lines, line, other) or line.replaces.has(other.id)
        }
        :same_work(rival, plain) => {
          id = named(lines, plain).id
          expect line.replaces.has(id) and named(sold, rival).replaces.has(id)
        }
        :lacks(name) => {
          id = named(lines, name).id
          expect required_by(lines, line).has(id) and not line.replaces.has(id)
          expect not sold.any(it => it.id == id or it.replaces.has(id))
        }
        :came_with(_) => panic("nothing on this quote was brought")
        :comes_with_level | :restored | :becomes_included => expect role == :included
        :not_in_level => expect role != :included
        :becomes_extra(none) => expect role == :extra and quote.choice.picked.has(line.id)
        :becomes_extra(some(purpose)) =>
          expect role == :extra and serves(line, purpose, lines, sold)
        :repriced => expect line.price is :percent(_)
      }
    }
  }
}
