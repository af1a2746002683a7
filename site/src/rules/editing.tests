import random
import ./fixtures { ids, in_full, make_line, quote_of }
import ./line { Roles }
import ./offer { Flaw }

test "a changed line keeps its place, and a new one goes last" {
  offer = Offer([make_line(5), make_line(2)])
  changed = make_line(5, price: :fixed(7))
  expect with_line(offer, changed).lines == [changed, make_line(2)]
  expect ids(with_line(offer, make_line(unused_id(offer))).lines) == [5, 2, 6]
}

test "a line can be added to a file that has the largest id" {
  offer = Offer([make_line(Int.max_value()), make_line(0)])
  expect with_line(offer, make_line(unused_id(offer))).lines.size == 3
}

test "a file's rule about a missing line doesn't fall on the next new one" {
  offer = Offer([make_line(1, requires: [2])])
  expect with_line(offer, make_line(unused_id(offer))).lines[0] == make_line(1)
}

test "an upgrade of an upgrade replaces the original, whichever rule came first" {
  (plain, better) = (make_line(1, role: :included), make_line(2, replaces: [1]))
  best = make_line(3, replaces: [2])
  offer = if each(true, false) {
    with_line(Offer([plain, better]), best)
  } else {
    with_line(Offer([plain, make_line(2), best]), better)
  }

  expect ids(quote_of(offer.lines, picked: [3]).scope()) == [3]
}

test "lines that replace each other don't replace themselves" {
  offer = with_line(Offer([make_line(1, replaces: [2]), make_line(2)]), make_line(2, replaces: [1]))
  expect offer.lines == [make_line(1, replaces: [2]), make_line(2, replaces: [1])]
}

test "including an upgrade takes the plain version out of just that level" {
  upgrade = in_full(make_line(2, replaces: [1]))
  offer = with_line(Offer([make_line(1, role: :included)]), upgrade)
  expect offer.lines[0].roles == Roles { basic: :included, standard: :included, full: :absent }
}

test "a deleted line takes its rules with it" {
  others = [make_line(2, requires: [1]), make_line(3, replaces: [1]), make_line(4, excludes: [1])]
  offer = without_line(Offer([make_line(1)] + others), 1)
  expect offer.lines == [make_line(2), make_line(3), make_line(4)]
}

test "an upgrade that a level relies on can't be deleted" {
  offer = Offer([
    make_line(1, role: :absent),
    make_line(2, role: :included, replaces: [1]),
    make_line(3, role: :included, requires: [1]),
  ])
  expect without_line(offer, 2) fails Flaw.unmet(:basic, "L3", "L1")
}

test "no way of saving and deleting upgrades is refused for a broken chain" (seed: u32) {
  var rng = random.new(seed), offer = Offer.empty()
  for _ in 0..20 {
    id = rng.below(6)
    if rng.below(5) == 0 {
      others = offer.lines.filter(line => line.id != id)
      offer = without_line(offer, id)
      expect offer.line(id) is none
      expect offer.lines.map(line => Set.of(line.replaces))
        == others.map(line => Set.of(line.replaces.filter(plain => plain != id)))
    } else {
      offer = with_line(offer, make_line(id, replaces: [rng.below(6), rng.below(12)]))
      expect offer.line(id) is not none
    }
  }
}
