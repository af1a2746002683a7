import json
import random
import ../rules/billing { LevelDiscounts }
import ../rules/model
import ./sample { sample_project }

fn billed_project(seed: u32) -> Project {
  var rng = random.new(seed)
  Project { ..sample_project(), billing: model.drawn_billing(edit rng) }
}

test "the discounts, the tax and the payments read back as they were saved" (seed: u32) {
  project = billed_project(seed)
  expect json.decode<SavedProject>(json.encode(project.saved())).opened() == project
}

test "a new client loses only the agreed discount, and a blank quote the levels' too" (seed: u32) {
  project = billed_project(seed)
  (was, next, blank) =
    (project.billing, project.for_next_client().billing, project.emptied().billing)
  expect next.level_discounts == was.level_discounts and blank.level_discounts == LevelDiscounts {}
  for kept in [next, blank] {
    expect kept.agreed == AgreedDiscount {}
      and kept.tax == was.tax
      and kept.schedule == was.schedule
  }
}

test "a new client isn't told what had to change in the last one's quote" {
  project = Project { ..sample_project(), mends: [:unticked("Logo")] }
  expect project.for_next_client().mends.is_empty()
}
