// Saves each of the studio's forms into a project that another tab may have changed since the form
// was `opened`. A line's form is refused if that line has changed at all. The other two save only
// what was changed in them. Where both tabs changed the same thing, the billing form is refused,
// and the details form overwrites it.
import ../rules/billing { Billing, LevelDiscounts }
import ../rules/heading { Heading }
import ../rules/line { Level, LineId }
import ./billing_form { BillingForm }
import ./form_parts { Refusal }
import ./line_form { LineForm, deleted_from }
import ./project { Project }

// What has become of a form's line. A new line's form is always current.
type Staleness = current | changed | deleted

fn staleness(opened: LineForm, project: Project) -> Staleness {
  id = opened.id else return :current
  line = project.quote.offer.line(id) else return :deleted
  if LineForm.of(line, project.costs.get(id)) == opened { :current } else { :changed }
}

const line_has_changed = "Another tab has changed this line. Cancel, and open it again."

// Fails with a Refusal if the form is stale, or can't be saved anyway.
pub fn with_line_saved(project: Project, opened: LineForm, typed: LineForm) -> Project {
  // A form is saved only over the very line and cost that it was opened on.
  claim if succeeds and opened.id is some(id) {
    any line in project.quote.offer.lines {
      line.id == id and LineForm.of(line, project.costs.get(id)) == opened
    }
  }

  // It brings back no line that has gone, and sets no price or cost but that line's.
  claim if succeeds and opened.id is some(id) and typed.id == id {
    (every line in result.quote.offer.lines {
      any was in project.quote.offer.lines {
        was.id == line.id and (line.id == id or was.price == line.price)
      }
    })
      and every other: LineId {
        other == id or result.costs.get(other) == project.costs.get(other)
      }
  }

  match staleness(opened, project) {
    :current => typed.saved_in(project)
    :changed => fail Refusal { message: line_has_changed }
    :deleted => fail Refusal { message: "Another tab has deleted this line, so it can't be saved." }
  }
}

// A line that has gone already is what the studio wanted, so that isn't refused. `named` has the
// lines that they were told depend on it.
pub fn with_line_deleted(project: Project, opened: LineForm, named: [LineId]) -> Project {
  id = opened.id else panic("only an existing line's form has a Delete button")
  match staleness(opened, project) {
    :current | :deleted => deleted_from(project, id, named)
    :changed => fail Refusal { message: line_has_changed }
  }
}

// Fails with a Refusal if both tabs changed a setting, or the form can't be saved anyway.
pub fn with_billing_saved(project: Project, opened: Billing, form: BillingForm) -> Project {
  // Nothing else changes, so the client keeps their level and their extras.
  claim if succeeds { result == Project { ..project, billing: result.billing } }

  // What another tab has saved meanwhile is never lost.
  claim if succeeds { keeps_changes(result.billing, opened, project.billing) }

  (stored, typed) = (project.billing, form.billing())
  (now, was, ours) = (stored.level_discounts, opened.level_discounts, typed.level_discounts)
  billing = Billing {
    level_discounts: LevelDiscounts {
      basic: merged("Basic's discount", now.basic, was.basic, ours.basic),
      standard: merged("Standard's discount", now.standard, was.standard, ours.standard),
      full: merged("Full's discount", now.full, was.full, ours.full),
    },
    agreed: merged("the agreed discount", stored.agreed, opened.agreed, typed.agreed),
    tax: merged("the tax", stored.tax, opened.tax, typed.tax),
    schedule: merged("the payments", stored.schedule, opened.schedule, typed.schedule),
  }

  Project { ..project, billing }
}

// `saved` has each setting that differs between `was` and `now` just as `now` has it.
spec fn keeps_changes(saved: Billing, was: Billing, now: Billing) -> Bool {
  (now.agreed == was.agreed or saved.agreed == now.agreed)
    and (now.tax == was.tax or saved.tax == now.tax)
    and (now.schedule == was.schedule or saved.schedule == now.schedule)
    and every level: Level {
      now.level_discounts.at(level) == was.level_discounts.at(level)
        or saved.level_discounts.at(level) == now.level_discounts.at(level)
    }
}

fn merged<T: Equal + Copy>(setting: Str, stored: T, opened: T, typed: T) -> T {
  if typed == opened { return stored }
  if stored != opened and stored != typed {
    fail Refusal { message: "Another tab has changed {setting}. Cancel, and open this again." }
  }

  typed
}

pub fn with_details_saved(project: Project, opened: Heading, typed: Heading) -> Project {
  claim if project.heading == opened { result.heading == typed }
  claim if typed == opened { result.heading == project.heading }

  stored = project.heading
  heading = Heading {
    studio: if typed.studio == opened.studio { stored.studio } else { typed.studio },
    client: if typed.client == opened.client { stored.client } else { typed.client },
    project: if typed.project == opened.project { stored.project } else { typed.project },
    terms: if typed.terms == opened.terms { stored.terms } else { typed.terms },
    currency: if typed.currency == opened.currency { stored.currency } else { typed.currency },
  }

  Project { ..project, heading }
}
