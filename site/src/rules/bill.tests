import random
import ./fixtures { ids, make_line, quote_of }
import ./model
import ./quote { Choice }

fn priced_lines() -> List<Line> {
  [
    make_line(1, role: :included, price: :fixed(1000)),
    make_line(2, price: :fixed(2500), replaces: [1]),
    make_line(3, role: :included, price: :percent(10)),
    make_line(4, price: :percent(20)),
  ]
}

test "an upgrade is paid for in place of what it replaces" {
  bill = Bill.of(quote_of(priced_lines(), picked: [2]))
  expect ids(bill.included) == [3] and ids(bill.extras) == [2]
  expect bill.subtotal == 2750
}

test "percentages aren't taken of each other" {
  expect Bill.of(quote_of(priced_lines(), picked: [4])).subtotal == 1300
}

test "a pick that's included, repeated or unknown adds nothing" {
  expect Bill.of(quote_of(priced_lines(), picked: [1, 3, 4, 4, 99])).subtotal == 1300
}

expect level_subtotal(Offer(priced_lines()), :full) == 1100
expect level_subtotal(Offer.empty(), :full) == 0

test "every choice is accepted or refused, and then billed, as the model says" (
  seed: u32,
  level: Level,
) {
  var rng = random.new(seed)
  offer = Offer(model.sellable_lines(edit rng))
  for picked in model.every_pick(offer.lines, level) {
    sold = model.scope(offer.lines, level, picked)
    checked = Quote.checked(offer, Choice { level, picked })
    expect (checked is not none) == model.can_sell(offer.lines, sold)

    quote = checked else continue
    expect quote.scope() == sold
    expect ids(Bill.of(quote).extras) == picked and Bill.of(quote).subtotal == model.total(sold)
  }
}
