import random
import test_tabs { css, open_tab }
import ../helpers { dollars, load, open_studio, table_row }
import ../rules/fixtures { drawn_sale, in_full, make_line, quote_of }
import ../rules/line { Line, Roles }
import ../rules/model
import ../rules/quote { Choice }

with test_tabs

test "the margins cover each level, and follow the client's choice in another tab" {
  tab = open_studio()
  open_tab("/").click("Packaging")
  expect tab.texts(css(".margin .price")) == ["$5,940", "$10,560", "$17,820", "$12,980"]
  expect tab.texts(css(".margin .cost")) == ["$3,324", "$5,736", "$10,222", "$7,108"]
  expect tab.texts(css(".margin .profit"))
    == ["$2,616 · 44%", "$4,824 · 46%", "$7,598 · 43%", "$5,872 · 45%"]
}

test "a loss, a break-even and missing costs are each shown for what they are" {
  lines = [
    make_line(1, role: :included),
    Line { ..make_line(2), roles: Roles { standard: :included, full: :included } },
    in_full(make_line(3, price: :fixed(200))),
    make_line(4, price: :fixed(50)),
    make_line(5, price: :fixed(150)),
    make_line(6, price: :percent(12.5)),
  ]
  var costs: Costs = Map()
  costs[1] = :fixed(150)
  costs[2] = :fixed(50)
  costs[3] = :fixed(100)
  costs[6] = :fixed(5)
  tab = open_studio()
  load(tab, quote_of(lines, picked: [4, 5]), costs: costs)

  expect tab.texts(css(".margin .profit")) == ["-$50 · -50%", "$0 · 0%", "$100 · 25%", "$150 · 50%"]
  expect tab.texts(css(".margin.loss h2")) == ["Basic"]
  expect tab.texts(css(".losing")) == ["Basic loses money."]
  expect tab.texts(css(".margin:last-child small")) == ["2 lines have no cost yet."]
  for at, width in [0, 0, 25, 50] {
    expect tab.attribute(css(".margin:nth-child({at + 1}) .meter div"), "style")
      == "width: {width}%;"
  }

  expect table_row(tab, "L1") == "Included | Included | Included | $100 | $150 | -50%"
  expect table_row(tab, "L4") == "Extra | Extra | Extra | $50 | – | –"
  expect table_row(tab, "L6") == "Extra | Extra | Extra | 12.5% | $5 | –"
  expect tab.texts(css(".lines .danger")) == ["-50%"]
}

test "any margin has the model's price, cost and profit, and just a loss is warned of" {
  (tab, is_adjusted) = (open_studio(), each(false, true))
  var rng = random.new(if is_adjusted { 2 } else { 1 })
  for _ in 0..20 {
    (quote, billing) = drawn_sale(edit rng, is_adjusted: is_adjusted)
    lines = quote.offer.lines
    var costs: Costs = Map()
    for line in lines {
      if rng.below(4) > 0 { costs[line.id] = model.drawn_price(edit rng) }
    }

    load(tab, quote, costs: costs, billing: billing)
    for at, choice in Level.all.map(level => Choice { level }) + [quote.choice] {
      sold = model.scope(lines, choice.level, choice.picked)
      price = model.figures(lines, choice.level, sold, billing).before_tax
      cost = sold.sum(line => model.charge(costs.get(line.id) else :fixed(0), sold))
      card = ".margin:nth-child({at + 1})"
      expect tab.texts(css("{card} :is(.price, .cost, .profit)")).map(text => "{text.cut(' ').0}")
        == [price, cost, price - cost].map(amount => dollars(amount))
      expect (tab.count(css("{card} .losing")) == 1) == (price < cost)
    }
  }
}
