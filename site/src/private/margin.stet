// What the studio would earn.
import ../rules/bill { Bill }
import ../rules/billing { Billing, Tax }
import ../rules/price { Money, Price }
import ../rules/quote { Quote }
import ../rules/totals { Totals, tax_leaves_the_discounts_alone }
import ./project { Costs }

// `uncosted` counts the lines that have no cost yet, which make the profit look better than it is.
pub data Margin { price: Money, cost: Money, uncosted: Int }

pub fn Margin.of(quote: Quote, billing: Billing, costs: Costs) -> Margin {
  // Its price is what the client pays, less the tax.
  claim result.price == Totals.of(quote, billing).total - Totals.of(quote, billing).tax
  claim 0 <= result.price <= Bill.of(quote).subtotal

  // It's worked out on just the lines that the client is billed for.
  spec work = Bill.of(quote).work
  claim result.cost
    == quote.scope().sum(line => if costs.get(line.id) is some(it) { it.on(work) } else { 0 })
  claim result.uncosted == quote.scope().count(line => not costs.has(line.id))

  bill = Bill.of(quote)
  var cost: Money = 0, uncosted = 0
  for line in quote.scope() {
    if costs.get(line.id) is some(known) { cost += known.on(bill.work) } else { uncosted += 1 }
  }

  totals = Totals.of(quote, billing)
  Margin { price: totals.subtotal - totals.level_discount - totals.agreed_discount, cost, uncosted }
}

pub proof fn tax_is_never_profit(quote: Quote, billing: Billing, costs: Costs, tax: Tax?) {
  spec retaxed = Billing { ..billing, tax }
  claim if Totals.of(quote, billing) returns _ and Totals.of(quote, retaxed) returns _ {
    Margin.of(quote, billing, costs) == Margin.of(quote, retaxed, costs)
  }

  tax_leaves_the_discounts_alone(quote, billing, tax)
}

pub fn Margin.profit(self) -> Money { @price - @cost }

pub fn Margin.share(self) -> F64? { share_kept(@price.units, @cost.units) }

// One line's margin, if its price and its cost are of a kind that can be compared.
pub fn line_margin(price: Price, cost: Price) -> F64? {
  match (price, cost) {
    (:fixed(charged), :fixed(spent)) => share_kept(charged.units, spent.units)
    (:percent(charged), :percent(spent)) => share_kept(charged.units, spent.units)
    else => none
  }
}

fn share_kept(charged: Int, spent: Int) -> F64? {
  if charged == 0 { none } else { F64(charged - spent) / F64(charged) }
}

expect line_margin(:fixed(200), :fixed(150)) == 0.25
expect line_margin(:percent(10), :percent(15)) == -0.5
expect line_margin(:fixed(0), :fixed(10)) is none
