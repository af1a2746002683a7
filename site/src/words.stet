// How the page writes prices.
import locale
import ./rules/billing { Billing }
import ./rules/price { Money, Price }
import ./rules/totals { Adjustment }
import ./store

// Whole amounts are written without their cents.
pub fn money(amount: Money) -> Text {
  locale.money(
    amount,
    store.heading.currency.code,
    decimals: if amount.units % 100 == 0 { 0 } else { 2 },
  )
}

pub fn exact_money(amount: Money) -> Text { locale.money(amount, store.heading.currency.code) }

pub fn signed(amount: Money) -> Text {
  if amount < 0 { "−{money(amount.abs())}" } else { "+{money(amount)}" }
}

pub fn price_text(price: Price) -> Text {
  match price {
    :fixed(amount) => money(amount)
    :percent(rate) => "{locale.number(rate)}%"
  }
}

pub fn adjustment_name(adjustment: Adjustment, billing: Billing) -> Text {
  match adjustment {
    :level_discount => "Level discount"
    :agreed_discount if billing.agreed.label.is_blank() => "Agreed discount"
    :agreed_discount => billing.agreed.label
    :tax => billing.tax?.name else "Tax"
  }
}

// Follows a figure that has this much tax in it.
pub fn including_tax(tax: Money, billing: Billing) -> Text {
  if tax == 0 { "" } else { ", including {adjustment_name(:tax, billing)}" }
}
