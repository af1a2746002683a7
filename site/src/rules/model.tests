// A slow, plain model of README.md's rules, and random offers to try it on. It only reads a line's
// fields. If it called the code that it checks, one slip would change both.
import random
import ./billing { AgreedDiscount, Billing, FineRate, LevelDiscounts, Tax }
import ./line { Level, Line, LineId, Role, Roles }
import ./price { Money, Percent, Price, Rate }
import ./schedule { Payment, Schedule }

pub fn role_in(line: Line, level: Level) -> Role {
  [line.roles.basic, line.roles.standard, line.roles.full][Int(level)]
}

// The picked extras, and the included lines that none of those replaces.
pub fn scope(lines: [Line], level: Level, picked: [LineId]) -> List<Line> {
  extras = lines.filter(line => role_in(line, level) == :extra and picked.has(line.id))
  replaced = extras.flat_map(line => line.replaces)
  lines.filter(
    line => extras.has(line) or (role_in(line, level) == :included and not replaced.has(line.id))
  )
}

// The line itself, and those that it's an upgrade of.
pub fn versions(lines: [Line], line: Line) -> List<Line> {
  lines.filter(
    plain => plain.id == line.id
      or (line.replaces.has(plain.id) and not plain.replaces.has(line.id))
  )
}

pub fn required_by(lines: [Line], line: Line) -> List<LineId> {
  versions(lines, line).flat_map(plain => plain.requires)
}

pub fn are_rivals(lines: [Line], line: Line, other: Line) -> Bool {
  (ours, theirs) = (versions(lines, line), versions(lines, other))
  line.id != other.id
    and ours.any(one => theirs.any(two => one.excludes.has(two.id) or two.excludes.has(one.id)))
}

pub fn can_sell(lines: [Line], sold: [Line]) -> Bool {
  held = sold.map(line => line.id)
  replaced = sold.flat_map(line => line.replaces)
  required = sold.flat_map(line => required_by(lines, line))
  not held.any(id => replaced.has(id))
    and replaced.all(id => sold.count(line => line.replaces.has(id)) == 1)
    and not sold.any(line => sold.any(other => are_rivals(lines, line, other)))
    and required.all(id => held.has(id) or replaced.has(id))
}

// Earlier versions of the page saved any quote that kept just the rules entered on its own lines.
pub fn could_sell_before(sold: [Line]) -> Bool {
  held = sold.map(line => line.id)
  replaced = sold.flat_map(line => line.replaces)
  barred = replaced + sold.flat_map(line => line.excludes)
  required = sold.flat_map(line => line.requires)
  not held.any(id => barred.has(id)) and required.all(id => held.has(id) or replaced.has(id))
}

// What a price comes to on a quote for these lines.
pub fn charge(price: Price, sold: [Line]) -> Money {
  match price {
    :fixed(amount) => amount
    :percent(rate) => {
      cents = sold.sum(line => if line.price is :fixed(amount) { amount.units } else { 0 })
      exact = cents * rate.units
      Money.units(exact / 10_000 + if exact % 10_000 >= 5000 { 1 } else { 0 })
    }
  }
}

pub fn total(sold: [Line]) -> Money { sold.sum(line => charge(line.price, sold)) }

pub data Figures {
  level_discount: Money,
  agreed_discount: Money,
  before_tax: Money,
  taxable: Money,
  tax: Money,
  to_pay: Money,
}

// What the client pays for these lines at this level.
pub fn figures(lines: [Line], level: Level, sold: [Line], billing: Billing) -> Figures {
  subtotal = total(sold)
  rates = billing.level_discounts
  rate = [rates.basic, rates.standard, rates.full][Int(level)]
  var level_discount = scaled(total(scope(lines, level, [])), rate.units, 100 * 100)
  if level_discount > subtotal { level_discount = subtotal }

  left = subtotal - level_discount
  var agreed_discount: Money = match billing.agreed.reduction {
    :fixed(amount) => amount
    :percent(share) => scaled(left, share.units, 100 * 100)
  }

  if agreed_discount > left { agreed_discount = left }

  before_tax = left - agreed_discount
  taxed = sold.filter(line => not line.is_untaxed).sum(line => charge(line.price, sold))
  taxable = if subtotal == 0 { 0 } else { scaled(before_tax, taxed.units, subtotal.units) }
  tax = scaled(taxable, billing.tax?.rate.units else 0, 100 * 1000)
  Figures { level_discount, agreed_discount, before_tax, taxable, tax, to_pay: before_tax + tax }
}

pub fn installments(payments: [Payment], to_pay: Money) -> List<Money> {
  var cents = payments.map(payment => Int(i128(to_pay.units) * payment.share.units / 10_000))
  while not cents.is_empty() and cents.sum() < to_pay.units { cents[0] += 1 }
  cents.map(count => Money.units(count))
}

fn scaled(amount: Money, times: Int, over: Int) -> Money {
  exact = i128(amount.units) * times
  Money.units(Int(exact / over) + if exact % over * 2 >= over { 1 } else { 0 })
}

// Every set of the level's extras, whether or not it can be sold.
pub fn every_pick(lines: [Line], level: Level) -> List<List<LineId>> {
  var picks: List<List<LineId>> = [[]]
  for line in lines {
    if role_in(line, level) == :extra { picks += picks.map(picked => picked + [line.id]) }
  }

  picks
}

pub fn every_valid_pick(lines: [Line], level: Level) -> List<List<LineId>> {
  every_pick(lines, level).filter(picked => can_sell(lines, scope(lines, level, picked)))
}

// Each set of just these extras that can be sold, from the smallest to the largest.
pub fn valid_picks_among(lines: [Line], level: Level, extras: [LineId]) -> List<List<LineId>> {
  every_valid_pick(lines, level)
    .filter(picked => picked.all(id => extras.has(id)))
    .sorted_by(picked => picked.size)
}

// What a pick was brought for, from the client's own pick down. `bringers` has each brought pick's
// direct one.
pub fn brought_for(bringers: Map<LineId, LineId>, id: LineId) -> List<LineId> {
  bringer = bringers.get(id) else return []
  brought_for(bringers, bringer) + [bringer]
}

pub fn can_sell_each_level(lines: [Line]) -> Bool {
  Level.all.all(level => can_sell(lines, scope(lines, level, [])))
}

pub const tangle_size = 7

// Lines with many rules between them, which may leave a level that can't be sold.
pub fn tangled_lines(edit rng: random.Rng) -> List<Line> {
  // In some offers most rules are requirements, and in others they're upgrades.
  upgrade_odds = 1 + rng.below(4)
  var lines = List.filled_by(tangle_size, id => tangled_line(id, upgrade_odds, edit rng))
  for middle in 0..tangle_size {
    inherited = copy lines[middle].replaces
    for edit line in lines {
      if not line.replaces.has(middle) { continue }
      line.replaces += inherited.filter(id => id != line.id and not line.replaces.has(id))
    }
  }

  lines
}

pub fn sellable_lines(edit rng: random.Rng) -> List<Line> {
  loop {
    lines = tangled_lines(edit rng)
    if can_sell_each_level(lines) { return lines }
  }
}

fn tangled_line(id: LineId, upgrade_odds: Int, edit rng: random.Rng) -> Line {
  roles = Roles {
    basic: drawn_role(edit rng),
    standard: drawn_role(edit rng),
    full: drawn_role(edit rng),
  }

  var line = Line { id, name: "L{id}", price: drawn_price(edit rng), roles }
  for other in 0..tangle_size {
    if other == id { continue }
    draw = rng.below(28)
    match draw {
      0..=5 if draw < upgrade_odds => line.replaces.push(other)
      0..=5 => line.requires.push(other)
      6 | 7 => line.excludes.push(other)
      else => {}
    }
  }

  line
}

fn drawn_role(edit rng: random.Rng) -> Role {
  match rng.below(6) {
    0 => :included
    1 => :absent
    else => :extra
  }
}

// Some are free, some tie, and some have odd cents for a percentage to round.
pub fn drawn_price(edit rng: random.Rng) -> Price {
  match rng.below(4) {
    0 => :percent(Rate.units(rng.below(41) * 250))
    1 => :fixed(Money.units(rng.below(3) * 10_000))
    else => :fixed(Money.units(rng.below(500_000)))
  }
}

// Each setting is sometimes left out, and a discount is sometimes all that there is, or more.
pub fn drawn_billing(edit rng: random.Rng) -> Billing {
  level_discounts = LevelDiscounts {
    basic: drawn_rate(edit rng),
    standard: drawn_rate(edit rng),
    full: drawn_rate(edit rng),
  }

  agreed = match rng.below(3) {
    0 => AgreedDiscount {}
    1 => AgreedDiscount { label: "Friend", reduction: :percent(drawn_rate(edit rng)) }
    else => AgreedDiscount { reduction: :fixed(Money.units(rng.below(400_000))) }
  }

  vat = Tax { name: "VAT", rate: FineRate.units(rng.below(100_001)) }
  tax: Tax? = if rng.below(4) == 0 { none } else { vat }
  Billing { level_discounts, agreed, tax, schedule: drawn_schedule(edit rng) }
}

pub fn drawn_schedule(edit rng: random.Rng) -> Schedule {
  var payments = List<Payment>(), left = 10_000
  for later in reverse 0..rng.below(7) {
    share = if later == 0 { left } else { 1 + rng.below(left - later) }
    payments.push(Payment { name: "P{payments.size}", share: Rate.units(share) })
    left -= share
  }

  Schedule.checked(payments) else panic("the drawn shares should add up")
}

fn drawn_rate(edit rng: random.Rng) -> Percent {
  match rng.below(8) {
    0 | 1 => 0
    2 => 100
    else => Rate.units(rng.below(10_001))
  }
}
