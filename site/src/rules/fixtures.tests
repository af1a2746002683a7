// Lines, quotes and steps for any test to use. The helpers that work the page are in
// ../helpers.tests.
import random
import ./billing { Billing }
import ./choosing { Wish, grant }
import ./line { Level, Line, LineId, Role, Roles }
import ./model
import ./offer { Offer }
import ./price { Price }
import ./quote { Choice, Quote }

// A line that's named for its id, such as "L3", and has the same role in every level.
pub fn make_line(
  id: LineId,
  role: Role = :extra,
  price: Price = :fixed(100),
  requires: List<LineId> = [],
  replaces: List<LineId> = [],
  excludes: List<LineId> = [],
) -> Line {
  roles = Roles { basic: role, standard: role, full: role }
  Line { id, name: "L{id}", price, roles, requires, replaces, excludes }
}

// The same line, as one that Full includes and the other levels have as an extra.
pub fn in_full(line: Line) -> Line { Line { ..line, roles: Roles { full: :included } } }

pub fn ids(lines: [Line]) -> List<LineId> { lines.map(line => line.id) }

pub fn is_within(few: [LineId], many: [LineId]) -> Bool { few.all(id => many.has(id)) }

pub fn quote_of(lines: [Line], picked: List<LineId> = [], level: Level = :basic) -> Quote {
  Quote.checked(Offer(lines), Choice { level, picked }) else panic("the test's choice should fit")
}

pub fn after(quote: Quote, wishes: [Wish]) -> Quote {
  var next = quote
  for wish in wishes { next = grant(next, wish) else panic("it can be granted") }
  next
}

// A random offer, with a choice that the model says can be sold.
pub fn drawn_quote(edit rng: random.Rng) -> Quote {
  lines = model.sellable_lines(edit rng)
  level = Level.all[rng.below(3)]
  picks = model.every_valid_pick(lines, level)
  choice = Choice { level, picked: picks[rng.below(picks.size)] }
  Quote.checked(Offer(lines), choice) else panic("the model's choice should fit")
}

// A random quote and its billing. If it `is_adjusted`, it has random discounts, tax and payments,
// and some lines that aren't taxed. Otherwise it has none of those.
pub fn drawn_sale(edit rng: random.Rng, is_adjusted: Bool = true) -> (Quote, Billing) {
  drawn = drawn_quote(edit rng)
  if not is_adjusted { return (drawn, Billing {}) }

  var lines = copy drawn.offer.lines
  for edit line in lines { line.is_untaxed = rng.below(3) == 0 }
  quote = Quote.checked(Offer(lines), drawn.choice) else panic("no rule depends on tax")
  (quote, model.drawn_billing(edit rng))
}

// The same quote, for a client who had ticked all of its level's own lines at another level.
pub fn with_old_picks(quote: Quote) -> Quote {
  (lines, level) = (quote.offer.lines, quote.choice.level)
  quote_of(lines, picked: ids(quote.offer.included(level)) + quote.choice.picked, level: level)
}

// The ids of the lines that `services` makes. Services are numbered from 1, and the ids from 1 to 9
// are free for a test's own lines.
pub const hosting_id = 0

pub fn service_id(number: Int) -> LineId { number * 10 }

pub fn add_on_id(number: Int) -> LineId { service_id(number) + 9 }

// Hosting, and then each service with its upgrades and its add-on. Basic doesn't offer Hosting,
// which the last service requires, and has the services as extras. The other levels include them
// all.
pub fn services(count: Int, upgrade_prices: [Price]) -> List<Line> {
  in_larger_levels = Roles { standard: :included, full: :included }
  var lines: List<Line> = [
    Line {
      id: hosting_id,
      name: "Hosting",
      price: :fixed(100),
      roles: Roles { ..in_larger_levels, basic: :absent },
    },
  ]
  for number in 1..=count {
    id = service_id(number)
    requires: List<LineId> = if number == count { [hosting_id] } else { [] }
    lines.push(Line {
      id,
      name: "Service {number}",
      price: :fixed(100),
      roles: in_larger_levels,
      requires,
    })

    for at, price in upgrade_prices {
      lines.push(Line { id: id + 1 + at, name: "Upgrade {number}.{at + 1}", price, replaces: [id] })
    }

    lines.push(Line {
      id: add_on_id(number),
      name: "Add-on {number}",
      price: :fixed(50),
      requires: [id],
    })
  }

  lines
}
