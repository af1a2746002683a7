import random
import ./billing { AgreedDiscount, LevelDiscounts, Tax }
import ./fixtures { drawn_sale, make_line, quote_of }
import ./line { Line }
import ./model

const vat = Tax { name: "VAT", rate: 20 }

test "the discounts and the tax apply in order, and the discounts are shared by the untaxed lines" {
  lines = [
    make_line(1, role: :included, price: :fixed(600)),
    Line { ..make_line(2, price: :fixed(400)), is_untaxed: true },
  ]
  billing = Billing {
    level_discounts: LevelDiscounts { basic: 10, full: 50 },
    agreed: AgreedDiscount { reduction: :percent(50) },
    tax: vat,
  }

  expect Totals.of(quote_of(lines, picked: [2]), billing) == Totals {
    subtotal: 1000,
    level_discount: 60,
    agreed_discount: 470,
    taxable: 282,
    tax: 56.40,
    total: 526.40,
  }
}

test "half a cent goes up in each figure" {
  lines = [
    make_line(1, role: :included, price: :fixed(0.03)),
    Line { ..make_line(2, price: :fixed(0.03)), is_untaxed: true },
  ]
  billing = Billing {
    level_discounts: LevelDiscounts { basic: 50 },
    agreed: AgreedDiscount { reduction: :percent(12.5) },
    tax: Tax { ..vat, rate: 25 },
  }

  expect Totals.of(quote_of(lines, picked: [2]), billing) == Totals {
    subtotal: 0.06,
    level_discount: 0.02,
    agreed_discount: 0.01,
    taxable: 0.02,
    tax: 0.01,
    total: 0.04,
  }
}

test "an upgrade of a line that isn't taxed is taxed" {
  lines = [
    Line { ..make_line(1, role: :included), is_untaxed: true },
    make_line(2, price: :fixed(300), replaces: [1]),
  ]
  expect Totals.of(quote_of(lines), Billing { tax: vat }).tax == 0
  expect Totals.of(quote_of(lines, picked: [2]), Billing { tax: vat }).tax == 60
}

test "a quote with no lines comes to nothing, whatever is set" (billing: Billing) {
  expect Totals.of(quote_of([]), billing).total == 0
}

test "120 lines at the highest prices don't overflow" {
  lines = List.filled_by(120, id => Line {
    ..make_line(
      id,
      role: :included,
      price: if id < 60 { :fixed(999_999_999) } else { :percent(100) },
    ),
    is_untaxed: id == 0,
  })

  billing = Billing {
    level_discounts: LevelDiscounts { basic: 0.01 },
    agreed: AgreedDiscount { reduction: :percent(0.01) },
    tax: Tax { ..vat, rate: 99.999 },
  }

  totals = Totals.of(quote_of(lines), billing)
  expect totals.subtotal == 3_659_999_996_340
  expect totals.total == model.figures(lines, :basic, lines, billing).to_pay
}

test "any quote's discounts, tax and total are the model's" (seed: u32) {
  var rng = random.new(seed)
  (quote, billing) = drawn_sale(edit rng)
  (lines, level) = (quote.offer.lines, quote.choice.level)
  sold = model.scope(lines, level, quote.choice.picked)
  expected = model.figures(lines, level, sold, billing)
  expect Totals.of(quote, billing) == Totals {
    subtotal: model.total(sold),
    level_discount: expected.level_discount,
    agreed_discount: expected.agreed_discount,
    taxable: expected.taxable,
    tax: expected.tax,
    total: expected.to_pay,
  }

  expect Totals.of(quote, Billing {}).total == model.total(sold)
}
