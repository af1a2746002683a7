// How the page writes sums of money.
import locale
import ./rules/price { Money }
import ./store

// Whole amounts are written without their cents.
pub fn money(amount: Money) -> Text {
  locale.money(
    amount,
    store.heading.currency.code,
    decimals: if amount.units % 100 == 0 { 0 } else { 2 },
  )
}
