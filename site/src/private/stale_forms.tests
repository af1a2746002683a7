import random
import ../rules/model
import ./sample { sample_project }

test "any settings are saved as they were typed, and a form that's untouched changes nothing" (
  seed: u32,
) {
  var rng = random.new(seed)
  (opened, other) = (model.drawn_billing(edit rng), model.drawn_billing(edit rng))
  (project, changed) = (
    Project { ..sample_project(), billing: opened },
    Project { ..sample_project(), billing: other },
  )
  expect with_billing_saved(project, opened, BillingForm.of(other)) == changed
  expect with_billing_saved(changed, opened, BillingForm.of(opened)) == changed
}

test "two tabs can change different settings, or agree on one, but can't differ on it" {
  stored = Billing { level_discounts: LevelDiscounts { full: 10 } }
  project = Project { ..sample_project(), billing: stored }
  saved = with_billing_saved(project, Billing {}, BillingForm { basic: 5 })
  expect saved.billing.level_discounts == LevelDiscounts { basic: 5, full: 10 }
  expect with_billing_saved(project, Billing {}, BillingForm { full: 10 }) succeeds
  expect with_billing_saved(project, Billing {}, BillingForm { full: 15 }) fails Refusal {
    message: "Another tab has changed Full's discount. Cancel, and open this again.",
  }
}
