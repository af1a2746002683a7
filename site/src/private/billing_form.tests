fn refusal_of(form: BillingForm) -> Text? {
  _ = form.billing() catch refusal { return refusal.message }
  none
}

fn paid_in(shares: [Share?], name: Str = "Part") -> BillingForm {
  BillingForm {
    payments: List.filled_by(shares.size, id => PaymentForm { id, name, share: shares[id] }),
  }
}

test "a form that's half filled in, or doesn't add up, is refused with the reason" {
  expect refusal_of(BillingForm {}) is none and refusal_of(paid_in([0.01, 99.99])) is none
  expect refusal_of(BillingForm { agreed_label: "Friend" })
    == "Give the agreed discount a figure, or clear its label."
  expect refusal_of(BillingForm { agreed_pricing: :percent, agreed: 100.01 })
    == "A percentage can't be over 100."
  expect refusal_of(BillingForm { tax_name: " ", tax_rate: 0 }) == "Give the tax a name."
  expect refusal_of(BillingForm { tax_name: "VAT" }) == "Give the tax a rate, or clear its name."
  expect refusal_of(paid_in([100], name: " ")) == "Give payment 1 a name."
  expect refusal_of(paid_in([100, none])) == "Give payment 2 a percentage."
  expect refusal_of(paid_in([50, 50.5]))
    == "The payments add up to 100.5%, and must add up to 100%."
  expect refusal_of(paid_in([40, 10, 10, 10, 10, 10, 10])) == "There can't be more than 6 payments."
}
