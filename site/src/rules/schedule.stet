// How a quote's total is split into payments.
import json { Json }
import ./price { Money, Rate }

pub const max_payments = 6

pub type Share = Rate where 0 < it <= 100, "Enter a percentage above 0, up to 100."

pub data Payment { name: Text, share: Share }
pub Payment is Json

// It has no payments if the studio hasn't set any.
pub type Schedule { pub readonly payments: List<Payment> }
  claim @payments.size <= max_payments
  claim @payments.is_empty() or @payments.sum(payment => payment.share.units) == 10_000

pub Schedule is Json

pub fn Schedule.empty() -> Schedule { Schedule { payments: [] } }

// Returns none if there are too many payments, or they don't add up to 100%.
pub fn Schedule.checked(payments: [Payment]) -> Schedule? {
  claim (result is not none)
    == (payments.is_empty()
      or (payments.size <= 6 and payments.sum(it => it.share.units) == 10_000))
  claim if result is some(schedule) { schedule.payments == payments }

  if payments.size > max_payments { return none }
  if payments.is_empty() or payments.sum(payment => payment.share.units) == 10_000 {
    Schedule { payments }
  } else {
    none
  }
}

// What each payment comes to, in order.
pub fn Schedule.amounts(self, total: Money) -> List<Money> {
  require total >= 0

  // Each is its share, rounded down, and the first takes the cents left over.
  claim result.size == @payments.size
  claim every at in 1..result.size {
    result[at].units == total.units * @payments[at].share.units / 10_000
  }

  claim result.is_empty() or result[0].units >= total.units * @payments[0].share.units / 10_000

  // The client pays the total exactly, and is never paid.
  claim result.is_empty() or result.sum() == total
  claim every amount in result { amount >= 0 }

  if @payments.is_empty() { return [] }
  later =
    @payments[1..].map(payment => total.mul_div(payment.share.units, 10_000, :floor) else never)
  proof rounding_down_leaves_enough(total, @payments[1..], later)
  [total - later.sum()] + later
}

proof fn rounding_down_leaves_enough(total: Money, payments: [Payment], amounts: [Money]) {
  require total >= 0 and amounts.size == payments.size
  require every at, amount in amounts {
    amount.units * 10_000 <= total.units * payments[at].share.units
  }

  claim amounts.sum().units * 10_000 <= total.units * payments.sum(payment => payment.share.units)

  if payments.size > 0 {
    rounding_down_leaves_enough(total, payments[1..], amounts[1..])
  }
}
