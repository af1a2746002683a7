import random
import ../rules/model
import ./sample { sample_project }

fn refusal_of(form: BillingForm, stored: Billing = Billing {}) -> Text? {
  project = Project { ..sample_project(), billing: stored }
  _ = form.saved_in(project, Billing {}) catch refusal { return refusal.message }
  none
}

fn paid_in(shares: [Share?], name: Str = "Part") -> BillingForm {
  BillingForm {
    payments: List.filled_by(shares.size, id => PaymentForm { id, name, share: shares[id] }),
  }
}

test "a form that's half filled in, or doesn't add up, is refused with the reason" {
  expect refusal_of(BillingForm {}) is none and refusal_of(paid_in([0.01, 99.99])) is none
  expect refusal_of(BillingForm { agreed_label: "Friend" })
    == "Give the agreed discount a figure, or clear its label."
  expect refusal_of(BillingForm { agreed_pricing: :percent, agreed: 100.01 })
    == "A percentage can't be over 100."
  expect refusal_of(BillingForm { tax_name: " ", tax_rate: 0 }) == "Give the tax a name."
  expect refusal_of(BillingForm { tax_name: "VAT" }) == "Give the tax a rate, or clear its name."
  expect refusal_of(paid_in([100], name: " ")) == "Give payment 1 a name."
  expect refusal_of(paid_in([100, none])) == "Give payment 2 a percentage."
  expect refusal_of(paid_in([50, 50.5]))
    == "The payments add up to 100.5%, and must add up to 100%."
  expect refusal_of(paid_in([40, 10, 10, 10, 10, 10, 10])) == "There can't be more than 6 payments."
}

test "any settings are saved as they were typed, and a form that's untouched changes nothing" (
  seed: u32,
) {
  var rng = random.new(seed)
  (opened, other) = (model.drawn_billing(edit rng), model.drawn_billing(edit rng))
  (project, changed) = (
    Project { ..sample_project(), billing: opened },
    Project { ..sample_project(), billing: other },
  )
  expect BillingForm.of(other).saved_in(project, opened) == changed
  expect BillingForm.of(opened).saved_in(changed, opened) == changed
}

test "two tabs can change different settings, or agree on one, but can't differ on it" {
  stored = Billing { level_discounts: LevelDiscounts { full: 10 } }
  saved =
    (BillingForm { basic: 5 }).saved_in(Project { ..sample_project(), billing: stored }, Billing {})
  expect saved.billing.level_discounts == LevelDiscounts { basic: 5, full: 10 }
  expect refusal_of(BillingForm { full: 10 }, stored: stored) is none
  expect refusal_of(BillingForm { full: 15 }, stored: stored)
    == "Another tab has changed Full's discount. Cancel, and open this again."
}
