import json
import random
import ./model

fn schedule_of(shares: [Share]) -> Schedule? {
  Schedule.checked(shares.map(share => Payment { name: "Part", share }))
}

fn split(total: Money, shares: [Share]) -> List<Money> {
  (schedule_of(shares) else panic("the test's shares should add up")).amounts(total)
}

expect split(13_315.79, [50, 25, 25]) == [6657.91, 3328.94, 3328.94]
expect split(0.05, [0.01, 19.99, 20, 20, 20, 20]) == [0.01, 0, 0.01, 0.01, 0.01, 0.01]
expect split(0, [50, 50]) == [0, 0]
expect split(90_000_000_000_000, [0.01, 99.99]) == [9_000_000_000, 89_991_000_000_000]
expect split(100, []).is_empty()

test "payments that miss 100%, or are too many, are refused, and can't be read either" {
  expect schedule_of([50, 49.99]) is none and schedule_of([50, 50.01]) is none
  expect schedule_of([40, 10, 10, 10, 10, 10, 10]) is none
  saved = `{"payments":[{"name":"All","share":100}]}`
  expect json.try_decode<Schedule>(saved) is not none
  expect json.try_decode<Schedule>(saved.replace("100", "90")) is none
}

test "any total is split as the model says" (seed: u32, cents: u32) {
  var rng = random.new(seed)
  (schedule, total) = (model.drawn_schedule(edit rng), Money.units(cents))
  expect schedule.amounts(total) == model.installments(schedule.payments, total)
}
