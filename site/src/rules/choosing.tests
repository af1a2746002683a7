import random
import ./fixtures {
  after, drawn_quote, ids, in_full, is_within, make_line, quote_of, with_old_picks,
}
import ./line { Line, Roles }
import ./model { every_valid_pick, sellable_lines, tangle_size }
import ./price { Price }

fn scope_after(quote: Quote, wish: Wish) -> List<LineId> { ids(after(quote, [wish]).scope()) }

test "a chain of requirements comes and goes together" {
  lines = [make_line(1, requires: [2]), make_line(2, requires: [3]), make_line(3), make_line(4)]
  expect scope_after(quote_of(lines), :add(1)) == [1, 2, 3]
  expect scope_after(quote_of(lines, picked: [1, 2, 3, 4]), :drop(3)) == [4]
  expect scope_after(quote_of(lines, picked: [1, 2, 3, 4]), :drop(1)) == [2, 3, 4]
}

test "lines that require each other come and go as a pair" {
  lines = [make_line(1, requires: [2]), make_line(2, requires: [1])]
  expect scope_after(quote_of(lines), :add(2)) == [1, 2]
  expect scope_after(quote_of(lines, picked: [1, 2]), :drop(2)) == []
}

test "an extra drops what it excludes, and whatever needed that" {
  lines = [make_line(1, excludes: [2]), make_line(2), make_line(3, requires: [2]), make_line(4)]
  expect scope_after(quote_of(lines, picked: [2, 3, 4]), :add(1)) == [1, 4]
  expect scope_after(quote_of(lines, picked: [1]), :add(3)) == [2, 3]
}

test "dropping an upgrade brings back the included line" {
  lines = [make_line(1, role: :included), make_line(2, replaces: [1]), make_line(3, requires: [1])]
  expect scope_after(quote_of(lines, picked: [3]), :add(2)) == [2, 3]
  expect scope_after(quote_of(lines, picked: [2, 3]), :drop(2)) == [1, 3]
}

test "dropping a line never buys its upgrade to save another" {
  lines = [make_line(1), make_line(2, replaces: [1]), make_line(3, requires: [1])]
  expect scope_after(quote_of(lines, picked: [1, 3]), :drop(1)) == []
}

test "an extra that excludes an included line needs an alternative to it, and no upgrade will do" {
  (included, extra) = (make_line(1, role: :included), make_line(2, excludes: [1]))
  other = make_line(3, replaces: [1])
  expect grant(quote_of([included, extra]), :add(2)) is none
  expect grant(quote_of([included, extra, other]), :add(2)) is none
  expect scope_after(quote_of([Line { ..included, replaces: [3] }, extra, other]), :add(2))
    == [2, 3]
}

test "upgrades of two lines that exclude each other do so too" {
  lines = [
    make_line(1, excludes: [2]),
    make_line(2),
    make_line(3, replaces: [1]),
    make_line(4, replaces: [2]),
  ]
  expect scope_after(quote_of(lines, picked: [3]), :add(4)) == [4]
  expect scope_after(quote_of(lines, picked: [4]), :add(3)) == [3]
}

test "an upgrade meets its own need for what it replaces" {
  lines = [make_line(1, requires: [2]), make_line(2), make_line(3, replaces: [1, 2])]
  expect scope_after(quote_of(lines), :add(3)) == [3]
}

test "an alternative takes on none of the other's rules, but an upgrade of it does" {
  lines = [
    make_line(1, requires: [4], replaces: [2], excludes: [5]),
    make_line(2, replaces: [1]),
    make_line(3, replaces: [2, 1]),
    make_line(4),
    make_line(5),
  ]
  expect scope_after(quote_of(lines, picked: [5]), :add(2)) == [2, 5]
  expect scope_after(quote_of(lines, picked: [5]), :add(3)) == [3, 4]
}

test "a pick that a larger level includes is ticked again on the way back" {
  quote = quote_of([in_full(make_line(1))], picked: [1])
  full = after(quote, [:move_to(:full)])
  expect full.extras().is_empty() and ids(full.scope()) == [1]
  expect ids(after(full, [:move_to(:basic)]).extras()) == [1]
}

test "an old pick doesn't push out the upgrade that took its place" {
  lines = [in_full(make_line(1)), make_line(2, replaces: [1]), make_line(3, requires: [2])]
  quote = quote_of(lines, picked: [1, 2], level: :full)
  expect ids(quote.scope()) == [2]

  expect scope_after(quote, :move_to(:basic)) == [2]
  expect ids(under_offer(quote, Offer([make_line(1)] + lines[1..])).scope()) == [2]
}

test "a smaller level adds what a pick needs, but the studio's edit never does" {
  base = in_full(make_line(1))
  quote = quote_of([base, make_line(2, requires: [1])], picked: [2], level: :full)
  expect ids(after(quote, [:move_to(:basic)]).extras()) == [1, 2]
  expect under_offer(quote, Offer([make_line(1), make_line(2, requires: [1])])).scope().is_empty()
}

test "a saved pick of nothing on offer doesn't put the studio's next line on the quote" {
  quote = quote_of([make_line(1, role: :absent)], picked: [1, 2])
  expect under_offer(quote, Offer([make_line(1), make_line(2)])).scope().is_empty()
}

test "a line never conflicts with itself, whatever a file says" {
  odd = if each(true, false) { make_line(1, excludes: [1]) } else { make_line(1, replaces: [1]) }
  quote = quote_of([odd, make_line(2, requires: [1])])
  expect scope_after(quote, :add(1)) == [1] and scope_after(quote, :add(2)) == [1, 2]
}

test "an upgrade isn't added beside another of the same line, even if it's the cheapest" {
  not_in_basic = Roles { basic: :absent, full: :included }
  lines = [
    make_line(0, role: :included),
    Line { ..make_line(1), roles: not_in_basic },
    Line { ..make_line(2), roles: not_in_basic },
    make_line(3, requires: [1, 2]),
    make_line(4, replaces: [0, 1]),
    make_line(5, price: :fixed(200), replaces: [1, 2]),
    make_line(6, price: :fixed(300), replaces: [2]),
  ]
  expect scope_after(quote_of(lines, picked: [3], level: :full), :move_to(:basic)) == [3, 4, 6]
}

test "a dead end is found quickly among many upgrades" {
  var lines = List.filled_by(30, id => make_line(id, role: :included))
  lines += List.filled_by(30, id => make_line(100 + id, replaces: [id]))
  lines += List.filled_by(3, id => make_line(200 + id, requires: [301], replaces: [300]))
  lines += [make_line(300, role: :absent), make_line(301, role: :absent)]
  expect grant(quote_of(lines + [make_line(400, requires: [300])]), :add(400)) is none
}

test "of two upgrades that would meet a need, the cheaper is added" (seed: u32) {
  var rng = random.new(seed)
  (one, other) = if each(true, false) {
    (Price.fixed(100), Price.percent(50))
  } else {
    (model.drawn_price(edit rng), model.drawn_price(edit rng))
  }

  lines = [
    make_line(0, role: :included, price: :fixed(5000)),
    make_line(1, role: :absent),
    make_line(2, requires: [1]),
    make_line(3, price: one, replaces: [1]),
    make_line(4, price: other, replaces: [1]),
  ]
  totals = [3, 4].map(id => model.total(model.scope(lines, :basic, [2, id])))
  expect model.total(after(quote_of(lines), [:add(2)]).scope()) == totals.min()
}

test "a need is met by the very line that it names, even if an upgrade is cheaper" {
  lines = [make_line(1, price: :fixed(5), replaces: [2]), make_line(2), make_line(3, requires: [2])]
  expect scope_after(quote_of(lines), :add(3)) == [2, 3]
}

test "a wish is granted whenever it can be, and changes no more than it must" (seed: u32) {
  var rng = random.new(seed)
  lines = sellable_lines(edit rng)
  var quote = Quote.plain(Offer(lines), :basic)
  for _ in 0..12 {
    id = rng.below(tangle_size)
    wishes: List<Wish> = [:add(id), :add(id), :add(id), :drop(id), :move_to(Level.all[id % 3])]
    wish = wishes[rng.below(wishes.size)]
    next = grant(quote, wish) else {
      expect wish == :add(id)
      expect not every_valid_pick(lines, quote.level()).any(picked => picked.has(id))
      continue
    }

    (had, has) = (ids(quote.extras()), ids(next.extras()))
    match wish {
      :add(_) => expect has.has(id)
      :drop(_) => expect not has.has(id) and is_within(has, had)
      :move_to(level) => expect next.level() == level
    }

    asked = has.filter(other => quote.choice.picked.has(other) or wish == :add(other))
    taken_back = quote.choice.brought
      .filter(
        it => wish is :drop(_) and not is_within([it.ticked] + it.through, next.choice.picked)
      )
      .map(it => it.id)
    could_stay = had.filter(other => not taken_back.has(other))
    for picked in every_valid_pick(lines, next.level()) {
      if picked == has or (wish == :drop(id) and picked.has(id)) { continue }

      // Nothing that was dropped could have stayed, and nothing that was added could be left out.
      expect not (is_within(has, picked) and is_within(picked, has + could_stay))
      expect not (is_within(asked, picked) and is_within(picked, has))
    }

    quote = next
  }
}

test "no pick that's on the quote is lost for the sake of one that isn't" (
  seed: u32,
  level: Level,
) {
  var rng = random.new(seed)
  quote = with_old_picks(drawn_quote(edit rng))
  had = ids(quote.scope())

  // Either the client moves to the level, or the studio makes all three just like it.
  lines = quote.offer.lines.map(line => {
    role = model.role_in(line, level)
    Line { ..line, roles: Roles { basic: role, standard: role, full: role } }
  })

  is_move = each(true, false)
  next = if is_move { after(quote, [:move_to(level)]) } else { under_offer(quote, Offer(lines)) }

  kept = ids(next.extras()).filter(id => had.has(id))
  for picked in every_valid_pick(lines, level) {
    if is_within(kept, picked) and (is_move or is_within(picked, quote.choice.picked)) {
      expect picked.filter(id => had.has(id)) == kept
    }
  }
}
