import locale
import ../rules/bill { level_subtotal }
import ../rules/billing { Billing }
import ../rules/price { Money }
import ../rules/quote { Quote }
import ../rules/totals { Adjustment, Totals }

// Says what a discount or the tax is a percentage of. It's empty for a discount that's an amount.
pub fn basis_of(
  adjustment: Adjustment,
  quote: Quote,
  billing: Billing,
  written: fn(Money) -> Text,
) -> Text {
  (level, totals) = (quote.level(), Totals.of(quote, billing))
  left = totals.subtotal - totals.level_discount
  match adjustment {
    :level_discount => {
      plain = level_subtotal(quote.offer, level)
      rate = locale.number(billing.level_discounts.at(level))
      limit = if left == 0 and totals.subtotal < plain { ", up to the subtotal" } else { "" }
      "{rate}% of {level.title}'s {written(plain)}{limit}"
    }
    :agreed_discount if billing.agreed.reduction is :percent(rate) =>
      "{locale.number(rate)}% of {written(left)}"
    :tax if billing.tax is some(tax) => "{locale.number(tax.rate)}% of {written(totals.taxable)}"
    else => ""
  }
}
