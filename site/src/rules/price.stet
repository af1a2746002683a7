import json { Json }

pub type Money = Decimal(2)

// The upper limit keeps a percentage of any real quote far from overflowing.
pub type Amount = Money where 0 <= it <= 999_999_999, "Enter an amount from 0 to 999,999,999."
pub type Rate = Decimal(2)
pub type Percent = Rate where 0 <= it <= 100, "Enter a percentage from 0 to 100."

// A percentage is taken of a quote's fixed-price work, and never of another percentage.
pub type Price = fixed(Amount) | percent(Percent)
pub Price is Json

// What this price adds to the work that percentages are taken of.
pub fn Price.fixed_part(self) -> Money {
  claim if self is :fixed(amount) { result == amount }
  claim if self is :percent(_) { result == 0 }

  if self is :fixed(amount) { amount } else { 0 }
}

// What this price comes to on a quote with that much fixed-price work.
pub fn Price.on(self, work: Money) -> Money {
  claim if self is :fixed(amount) { result == amount }

  // A percentage is rounded to the nearest cent, and half a cent goes up.
  claim if self is :percent(rate) and work >= 0 {
    -5000 < result.units * 10_000 - work.units * rate.units <= 5000
  }

  // It never pays the client, and never comes to more than the work itself.
  claim if self is :percent(_) and work >= 0 { 0 <= result <= work }

  match self {
    :fixed(amount) => amount
    :percent(rate) => Money.units((work.units * rate.units + 5000) / 10_000)
  }
}

expect Price.fixed(250).on(1000) == 250
expect Price.percent(12.5).on(1000) == 125
expect Price.percent(10).on(0.05) == 0.01
expect Price.percent(10).on(0.04) == 0
