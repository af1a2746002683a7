// The discounts, the tax and the payments while they're being typed, when they may be incomplete.
import unicode
import ../rules/billing { AgreedDiscount, Billing, LevelDiscounts, MoneyOff, Tax, TaxRate }
import ../rules/price { Percent, Rate }
import ../rules/schedule { Payment, Schedule, Share, max_payments }
import ./form_parts { Pricing, Refusal, figure_of, percent_of }

pub data PaymentForm { key id: Int, name: Text = "", share: Share? = none }

pub data BillingForm {
  basic: Percent? = none,
  standard: Percent? = none,
  full: Percent? = none,
  agreed_label: Text = "",
  agreed_pricing: Pricing = :fixed,
  agreed: MoneyOff? = none,
  tax_name: Text = "",
  tax_rate: TaxRate? = none,
  payments: List<PaymentForm> = [],
}

pub fn BillingForm.of(billing: Billing) -> BillingForm {
  (rates, agreed, payments) = (billing.level_discounts, billing.agreed, billing.schedule.payments)
  (agreed_pricing, figure) = match agreed.reduction {
    :fixed(amount) => (Pricing.fixed, amount)
    :percent(rate) => (Pricing.percent, figure_of(rate))
  }

  BillingForm {
    basic: unless_zero(rates.basic),
    standard: unless_zero(rates.standard),
    full: unless_zero(rates.full),
    agreed_label: agreed.label,
    agreed_pricing,
    agreed: if agreed == AgreedDiscount {} { none } else { figure },
    tax_name: billing.tax?.name else "",
    tax_rate: billing.tax?.rate,
    payments: List.filled_by(payments.size, id => PaymentForm {
      id,
      name: payments[id].name,
      share: payments[id].share,
    }),
  }
}

fn unless_zero(rate: Percent) -> Percent? {
  if rate == 0 { none } else { rate }
}

// Returns the settings that were typed, or fails with a Refusal.
pub fn BillingForm.billing(self) -> Billing {
  Billing {
    level_discounts: LevelDiscounts {
      basic: @basic else 0,
      standard: @standard else 0,
      full: @full else 0,
    },
    agreed: @agreed_discount(),
    tax: @tax(),
    schedule: @schedule(),
  }
}

fn BillingForm.agreed_discount(self) -> AgreedDiscount {
  label = unicode.trim(@agreed_label)
  figure = @agreed else {
    if label.is_empty() { return AgreedDiscount {} }
    fail Refusal { message: "Give the agreed discount a figure, or clear its label." }
  }

  AgreedDiscount {
    label,
    reduction: if @agreed_pricing == :fixed {
      :fixed(figure)
    } else {
      :percent(percent_of(figure))
    },
  }
}

fn BillingForm.tax(self) -> Tax? {
  name = unicode.trim(@tax_name)
  rate = @tax_rate else {
    if name.is_empty() { return none }
    fail Refusal { message: "Give the tax a rate, or clear its name." }
  }

  if name.is_empty() { fail Refusal { message: "Give the tax a name." } }
  Tax { name, rate }
}

fn BillingForm.schedule(self) -> Schedule {
  var payments = List<Payment>()
  for at, row in @payments {
    name = unicode.trim(row.name)
    if name.is_empty() { fail Refusal { message: "Give payment {at + 1} a name." } }
    share = row.share else fail Refusal { message: "Give payment {at + 1} a percentage." }
    payments.push(Payment { name, share })
  }

  if payments.size > max_payments {
    fail Refusal { message: "There can't be more than {max_payments} payments." }
  }

  sum = Rate.units(payments.sum(payment => payment.share.units)).text().without_trailing_zeros()
  Schedule.checked(payments)
    else fail Refusal { message: "The payments add up to {sum}%, and must add up to 100%." }
}
