import random
import ./fixtures { drawn_quote, ids, in_full, is_within, make_line, quote_of, with_old_picks }
import ./model

fn text_of(quote: Quote) -> Text { json.encode(SavedQuote.of(quote)) }

fn SavedQuote.opened(self) -> Quote { @opened_in(@offer.opened()) }

fn can_read(text: Str) -> Bool { json.try_decode<SavedQuote>(text) is not none }

test "saved text that breaks a rule isn't read as a quote" {
  lines = [make_line(3, requires: [4]), make_line(4), make_line(5, excludes: [4])]
  text = text_of(quote_of(lines, picked: [3, 4]))
  expect can_read(text)
  expect not can_read(text.replace(`"picked":[3,4]`, `"picked":[3]`))
  expect not can_read(text.replace(`"picked":[3,4]`, `"picked":[4,5]`))
}

test "nor is one with an upgrade that doesn't replace all that its plain version does" {
  (original, better) = (make_line(1), make_line(2, role: :absent, replaces: [1]))
  text = text_of(quote_of([original, better, make_line(3, role: :included, replaces: [2, 1])]))
  expect can_read(text)
  expect not can_read(text.replace(`"replaces":[2,1]`, `"replaces":[2]`))
}

test "a quote that keeps the rules opens just as it was saved" (seed: u32) {
  var rng = random.new(seed)
  quote = with_old_picks(drawn_quote(edit rng))
  saved = json.decode<SavedQuote>(text_of(quote))
  expect saved.opened() == quote and saved.mends_in(quote).is_empty()
}

// What an earlier version of the page would have saved.
fn saved_before(lines: [Line], choice: Choice) -> SavedQuote {
  text = json.fill(`{"offer": {"lines": ?}, "choice": ?}`, copy lines, choice)
  json.try_decode<SavedQuote>(text) else panic("an earlier version's quote should be read")
}

test "an included upgrade that breaks its level becomes an extra, as does what needs it" {
  lines = [
    make_line(1, role: :included, replaces: [2]),
    make_line(2, role: :absent),
    in_full(make_line(3, excludes: [2])),
    make_line(4, role: :included, requires: [1]),
    make_line(5, requires: [4]),
  ]
  quote = saved_before(lines, Choice { level: :full, picked: [5, 1] }).opened()
  expect ids(quote.offer.included(:basic)) == [1, 4]
  expect ids(quote.offer.extras(:full)) == [1, 4, 5] and ids(quote.scope()) == [3]
}

test "of two lines that replace a third, a level keeps the first and a client the newest pick" {
  lines = [
    make_line(1, role: :absent),
    in_full(make_line(2, replaces: [1])),
    in_full(make_line(3, replaces: [1])),
  ]
  saved = saved_before(lines, Choice { level: :basic, picked: [3, 2] })
  expect saved.mends_in(saved.opened()) == [:made_extra("L3", :full), :unticked("L2")]
}

fn older_lines(edit rng: random.Rng) -> List<Line> {
  loop {
    lines = model.tangled_lines(edit rng)
    if Level.all.all(level => model.could_sell_before(model.scope(lines, level, []))) {
      return lines
    }
  }
}

fn made_extras(was: [Line], now: [Line]) -> List<Mend> {
  Level.all.flat_map(
    level => was
      .filter(line => model.role_in(line, level) != model.role_in(now[line.id], level))
      .map(line => Mend.made_extra(line.name, level))
  )
}

test "any older quote opens with all its lines, gives up no more than it must, and says what" (
  seed: u32,
) {
  var rng = random.new(seed)
  lines = older_lines(edit rng)
  for level in Level.all {
    for picked in model.every_pick(lines, level) {
      if not model.could_sell_before(model.scope(lines, level, picked)) { continue }
      saved = saved_before(lines, Choice { level, picked })
      quote = saved.opened()
      now = quote.offer.lines
      has = ids(quote.extras())
      expect quote.level() == level and model.can_sell(now, model.scope(now, level, has))
      expect is_within(has, picked)
      expect saved.mends_in(quote)
        == made_extras(lines, now)
          + picked.filter(id => not has.has(id)).map(id => Mend.unticked("L{id}"))
      for other in model.every_valid_pick(now, level) {
        if is_within(has, other) and is_within(other, picked) { expect other == has }
      }
    }

    now = saved_before(lines, Choice { level }).opened().offer.lines
    expect now.size == lines.size
    for at, line in now {
      expect Line { ..line, roles: lines[at].roles, needs: [], rivals: [] } == lines[at]
      roles = (model.role_in(lines[at], level), model.role_in(line, level))
      expect roles.0 == roles.1 or roles == (:included, :extra)
    }

    // No more of the level's own lines could have stayed.
    (was, stays) = (ids(model.scope(lines, level, [])), ids(model.scope(now, level, [])))
    for more in model.every_pick(now, level).filter(it => is_within(it, was)) {
      sold = now.filter(line => stays.has(line.id) or more.has(line.id))
      expect model.can_sell(now, sold) == more.is_empty()
    }
  }
}

test "whatever can be read also opens, however odd its ids and rules" (saved: SavedQuote) {
  expect saved.opened().offer.lines.size == saved.offer.lines.size
}
