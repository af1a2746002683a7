import random
import ../rules/fixtures { drawn_quote }
import ../rules/line { Level }
import ../rules/price { Money }
import ./sample { sample_project }

fn refusal_of(form: LineForm) -> Text? {
  _ = form.saved_in(sample_project()) catch refusal { return refusal.message }
  none
}

test "saving a line untouched changes nothing" {
  project = sample_project()
  for line in project.quote.offer.lines {
    expect LineForm.of(line, project.costs.get(line.id)).saved_in(project) == project
  }
}

test "a form that's incomplete or contradicts itself is refused" {
  form = LineForm { name: "Signage", price: 101 }
  expect refusal_of(form) is none
  expect refusal_of(LineForm { ..form, name: "  " }) == "Give the line a name."
  expect refusal_of(LineForm { ..form, name: " logo" }) == "Another line is already called logo."
  expect refusal_of(LineForm { ..form, price: none }) == "Give the line a price, even if it's 0."
  expect refusal_of(LineForm { ..form, pricing: :percent }) == "A percentage can't be over 100."
  expect refusal_of(LineForm { ..form, requires: [1], excludes: [1] })
    == "Logo can be required, replaced or excluded, but only one of those."
}

test "a deleted line's cost is deleted too" {
  expect sample_project().costs.has(13) and not deleted_from(sample_project(), 13, []).costs.has(13)
}

test "a new line that takes a deleted line's id doesn't exclude itself" {
  form = LineForm { name: "Signage", price: 101, excludes: [13] }
  saved = form.saved_in(deleted_from(sample_project(), 13, []))
  expect saved.quote.offer.line(13) == Line { id: 13, name: "Signage", price: :fixed(101) }
}

fn form_for(project: Project, id: LineId) -> LineForm {
  line = project.quote.offer.line(id) else panic("the line should be on offer")
  LineForm.of(line, project.costs.get(id))
}

test "marking a line as not taxed marks no other, and keeps the client's level and extras" (
  seed: u32,
) {
  var rng = random.new(seed)
  project = Project { ..sample_project(), quote: drawn_quote(edit rng), costs: Map() }
  for line in project.quote.offer.lines {
    form = form_for(project, line.id)
    marked = (LineForm { ..form, is_untaxed: true }).saved_in(project) catch refusal {
      // A drawn line may name another in two rules, which the form refuses with or without the
      // mark.
      expect form.saved_in(project) fails Refusal { message: refusal.message }
      continue
    }

    quote = marked.quote
    expect quote.offer.lines.filter(it => it.is_untaxed).map(it => it.id) == [line.id]
    expect quote.level() == project.quote.level()
    expect quote.scope().map(it => it.id) == project.quote.scope().map(it => it.id)
  }
}

test "a rule that's entered on one line and taken off again leaves its upgrade as it was" {
  (one_page, website, film) = (3, 4, 11)
  web_app = LineForm { name: "Web app", price: 9000, replaces: [website], requires: [film] }
  project = web_app.saved_in(sample_project())

  form = form_for(project, website)
  mistaken = (LineForm { ..form, replaces: [one_page, film] }).saved_in(project)
  expect form.saved_in(mistaken).quote.offer.lines.last() == project.quote.offer.lines.last()
}

fn drawn_form(id: LineId, count: Int, edit rng: random.Rng) -> LineForm {
  var form = LineForm {
    id,
    name: "L{id}",
    detail: "Take {rng.below(100)}",
    pricing: Pricing.all[rng.below(2)],
    price: Amount.of(Money.units(rng.below(10_001))),
    cost: if rng.below(3) == 0 { none } else { Amount.of(Money.units(rng.below(10_001))) },
    is_untaxed: rng.below(3) == 0,
  }

  form.roles.set(Level.all[rng.below(3)], :absent)
  for other in 0..count {
    if other == id { continue }
    match rng.below(6) {
      0 => form.requires.push(other)
      1 => form.replaces.push(other)
      2 => form.excludes.push(other)
      else => {}
    }
  }

  form
}

// All that can be reached from a form by following what each one replaces.
fn replaced_through(forms: [LineForm], id: LineId) -> List<LineId> {
  var reached = Set.of(forms[id].replaces)
  for _ in forms {
    for plain, form in forms {
      if not reached.has(plain) { continue }
      for plainer in form.replaces { reached.add(plainer) }
    }
  }

  List.filled_by(forms.size, other => other).filter(other => other != id and reached.has(other))
}

test "after any edits, each line has what was last entered for it, and what follows from that" (
  seed: u32,
) {
  var rng = random.new(seed), project = sample_project().emptied(), forms = List<LineForm>()
  for step in 0..15 {
    id = if step < 5 { step } else { rng.below(5) }
    form = drawn_form(id, forms.size, edit rng)
    if id == forms.size { forms.push(form) } else { forms[id] = form }
    project = form.saved_in(project)

    for at, line in project.quote.offer.lines {
      expect line.replaces.sorted() == replaced_through(forms, at)
      expect form_for(project, at) == forms[at]
    }
  }
}
