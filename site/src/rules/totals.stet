// From a quote's subtotal to what the client pays.
import ./bill { Bill, level_subtotal, picking_what_is_included_is_free }
import ./billing { Billing, Tax }
import ./line { Level }
import ./price { Money }
import ./quote { Quote }

pub data Totals {
  subtotal: Money,
  level_discount: Money,
  agreed_discount: Money,
  taxable: Money,
  tax: Money,
  total: Money,
}

pub fn Totals.of(quote: Quote, billing: Billing) -> Totals {
  spec lines = Bill.of(quote)
  claim result.subtotal == lines.subtotal
  claim result.total
    == result.subtotal - result.level_discount - result.agreed_discount + result.tax

  // The level's discount goes by that level with no extras, whatever the client has ticked.
  claim result.level_discount.units == min(
    rounded(
      level_subtotal(quote.offer, quote.level()).units
        * billing.level_discounts.at(quote.level()).units,
      10_000,
    ),
    result.subtotal.units,
  )

  spec left = result.subtotal.units - result.level_discount.units
  claim result.agreed_discount.units == match billing.agreed.reduction {
    :fixed(amount) => min(amount.units, left)
    :percent(rate) => rounded(left * rate.units, 10_000)
  }

  claim result.taxable.units
    == if result.subtotal == 0 {
      0
    } else {
      rounded((left - result.agreed_discount.units) * lines.taxed.units, result.subtotal.units)
    }

  claim result.tax.units
    == if billing.tax is some(it) {
      rounded(result.taxable.units * it.rate.units, 100_000)
    } else {
      0
    }

  // A discount never adds to the price, the studio never owes the client, and no tax is charged on
  // money that was taken off.
  claim result.level_discount >= 0 and result.agreed_discount >= 0 and result.total >= 0
  claim 0 <= result.tax <= result.taxable <= result.total - result.tax

  bill = Bill.of(quote)
  (level, subtotal) = (quote.level(), bill.subtotal)
  offered =
    part_of(level_subtotal(quote.offer, level), billing.level_discounts.at(level).units, 10_000)
  level_discount = min(offered, subtotal)
  agreed_discount = match billing.agreed.reduction {
    :fixed(amount) => min(amount, subtotal - level_discount)
    :percent(rate) => part_of(subtotal - level_discount, rate.units, 10_000)
  }

  net = subtotal - level_discount - agreed_discount
  taxable = if subtotal == 0 { 0 } else { part_of(net, bill.taxed.units, subtotal.units) }
  tax = if billing.tax is some(it) { part_of(taxable, it.rate.units, 100_000) } else { 0 }
  Totals { subtotal, level_discount, agreed_discount, taxable, tax, total: net + tax }
}

pub proof fn tax_leaves_the_discounts_alone(quote: Quote, billing: Billing, tax: Tax?) {
  claim if Totals.of(quote, billing) returns one {
    if Totals.of(quote, Billing { ..billing, tax }) returns other {
      one.subtotal == other.subtotal
        and one.level_discount == other.level_discount
        and one.agreed_discount == other.agreed_discount
    }
  }
}

// Having ticked what the level includes changes no discount and no tax either.
pub proof fn what_is_included_is_not_paid_again(one: Quote, other: Quote, billing: Billing) {
  require identical(one.offer, other.offer) and one.level() == other.level()
  require every line in one.offer.lines {
    line.is_included(one.level())
      or one.choice.picked.has(line.id) == other.choice.picked.has(line.id)
  }

  claim Totals.of(one, billing) == Totals.of(other, billing)

  picking_what_is_included_is_free(one, other)
}

// A row between the lines and the total.
pub type Adjustment = level_discount | agreed_discount | tax

// What the row adds to the total, which for a discount is below zero.
pub fn Totals.added_by(self, adjustment: Adjustment) -> Money {
  claim result.units
    == [-@level_discount.units, -@agreed_discount.units, @tax.units][Int(adjustment)]

  match adjustment {
    :level_discount => -@level_discount
    :agreed_discount => -@agreed_discount
    :tax => @tax
  }
}

// The rows that the summary and the paper show, which are those that the studio has set.
pub fn adjustments_at(level: Level, billing: Billing) -> List<Adjustment> {
  var shown = List<Adjustment>()
  if billing.level_discounts.at(level) > 0 { shown.push(:level_discount) }
  if billing.agreed.is_set() { shown.push(:agreed_discount) }
  if billing.tax is not none { shown.push(:tax) }
  shown
}

// Nothing is taken off or added that has no row.
pub proof fn the_rows_shown_add_up(quote: Quote, billing: Billing) {
  spec totals = Totals.of(quote, billing)
  claim totals.total
    == Bill.of(quote).subtotal
      + adjustments_at(quote.level(), billing).sum(it => totals.added_by(it))
}

// The product may be too large for an Int, which mul_div allows.
fn part_of(amount: Money, part: Int, whole: Int) -> Money {
  proved require amount >= 0 and 0 <= part <= whole and whole > 0
  claim result.units == rounded(amount.units * part, whole)
  claim 0 <= result <= amount

  amount.mul_div(part, whole, :half_up) else never
}

// The nearest whole number to a fraction that isn't negative, with a half going up.
spec fn rounded(numerator: Int, denominator: Int) -> Int {
  if denominator > 0 { (2 * numerator + denominator) / (2 * denominator) } else { 0 }
}
