// A line and its cost while they're being typed, when they may be incomplete or wrong.
import unicode
import ../rules/choosing { respects_choice, under_offer }
import ../rules/editing { dependents, unused_id, with_line, without_line }
import ../rules/line { Line, LineId, Roles }
import ../rules/offer { Offer }
import ../rules/price { Amount, Price }
import ./form_parts { Pricing, Refusal, figure_of, percent_of }
import ./project { Costs, Project }

// A new line has no id until it's saved.
pub data LineForm {
  id: LineId? = none,
  name: Text = "",
  detail: Text = "",
  pricing: Pricing = :fixed,
  price: Amount? = none,
  cost: Amount? = none,
  is_untaxed: Bool = false,
  roles: Roles = Roles {},
  requires: List<LineId> = [],
  replaces: List<LineId> = [],
  excludes: List<LineId> = [],
}

pub fn LineForm.of(line: Line, cost: Price?) -> LineForm {
  (pricing, price) = field_for(line.price)
  LineForm {
    id: line.id,
    name: line.name,
    detail: line.detail,
    pricing,
    price,
    cost: cost.map(it => field_for(it).1),
    is_untaxed: line.is_untaxed,
    roles: line.roles,
    requires: line.requires,
    replaces: line.replaces_directly(),
    excludes: line.excludes,
  }
}

// Returns the project with this line saved in it, or fails with a Refusal. The page calls this and
// `deleted_from` through stale_forms.stet, which looks out for another tab's changes.
pub fn LineForm.saved_in(self, project: Project) -> Project {
  claim if succeeds { respects_choice(project.quote, result.quote) }

  line = @line(project.quote.offer)
  var costs = copy project.costs
  match @cost {
    some(figure) => costs[line.id] = @price_of(figure)
    none => _ = costs.swap_remove(line.id)
  }

  offer = with_line(project.quote.offer, line) catch flaw {
    fail Refusal { message: flaw.message() }
  }

  Project { ..project, quote: under_offer(project.quote, offer), costs }
}

// Returns the project without this line, or fails with a Refusal. `named` has the lines that the
// studio was told depend on it.
pub fn deleted_from(project: Project, id: LineId, named: [LineId]) -> Project {
  claim if succeeds { respects_choice(project.quote, result.quote) }

  // No line loses a requirement or a plain version unless the studio was told.
  claim if succeeds and project.quote.offer.line(id) is some(deleted) {
    every line in project.quote.offer.lines {
      if line.needs.has(id) or line.is_upgrade_of(deleted) { line.id == id or named.has(line.id) }
    }
  }

  if not dependents(project.quote.offer, id).all(line => named.has(line.id)) {
    fail Refusal { message: "Another tab has changed what depends on this line. Try again." }
  }

  offer = without_line(project.quote.offer, id) catch flaw {
    fail Refusal { message: flaw.message() }
  }

  var costs = copy project.costs
  _ = costs.swap_remove(id)
  Project { ..project, quote: under_offer(project.quote, offer), costs }
}

// package.stet keeps the client's code from the costs, and this keeps the costs out of what that
// code is given. Neither the cost in the form nor those already saved make any difference to it.
pub proof fn saving_a_line_leaks_no_cost(
  form: LineForm,
  project: Project,
  cost: Amount?,
  costs: Costs,
) {
  claim if form.saved_in(project) returns one {
    if (LineForm { ..form, cost }).saved_in(Project { ..project, costs }) returns other {
      one.quote == other.quote and one.heading == other.heading
    }
  }
}

fn LineForm.line(self, offer: Offer) -> Line {
  name = unicode.trim(@name)
  if name.is_empty() { fail Refusal { message: "Give the line a name." } }
  if offer.lines.any(
    other => other.id != @id and unicode.name_key(other.name) == unicode.name_key(name)
  ) {
    fail Refusal { message: "Another line is already called {name}." }
  }

  named = @requires + @replaces + @excludes
  if offer.names(named.filter(id => named.count(other => other == id) > 1)).first() is some(twice) {
    fail Refusal {
      message: "{twice} can be required, replaced or excluded, but only one of those.",
    }
  }

  figure = @price else fail Refusal { message: "Give the line a price, even if it's 0." }
  Line {
    id: @id else unused_id(offer),
    name,
    detail: unicode.trim(@detail),
    price: @price_of(figure),
    is_untaxed: @is_untaxed,
    roles: @roles,
    requires: @requires,
    replaces: @replaces,
    excludes: @excludes,
  }
}

fn LineForm.price_of(self, figure: Amount) -> Price {
  if @pricing == :fixed { :fixed(figure) } else { :percent(percent_of(figure)) }
}

fn field_for(price: Price) -> (Pricing, Amount) {
  match price {
    :fixed(amount) => (:fixed, amount)
    :percent(rate) => (:percent, figure_of(rate))
  }
}
