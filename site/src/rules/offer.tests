import random
import ./fixtures { in_full, make_line }
import ./model

test "a level can't include two lines that conflict" {
  rival = in_full(make_line(2, excludes: [1]))
  expect Offer([make_line(1, role: :included), rival]) fails Flaw.conflict(:full, "L1", "L2")
}

test "a level can't leave what it requires as an extra" {
  lines = [make_line(1, role: :included, requires: [2]), make_line(2)]
  expect Offer(lines) fails Flaw.unmet(:basic, "L1", "L2")
}

test "an included upgrade meets a need for what it replaces" {
  offer = Offer([
    make_line(1, role: :included, requires: [2]),
    make_line(2, role: :absent),
    make_line(3, role: :included, replaces: [2]),
  ])
  expect offer.included(:basic).map(line => line.id) == [1, 3]
}

expect Offer([make_line(1), make_line(1)]) fails Flaw.shared_id

test "an upgrade has to replace all that its plain version replaces" {
  (original, better) = (make_line(1), make_line(2, role: :absent, replaces: [1]))
  best = make_line(3, role: :included, replaces: [2])
  expect Offer([original, better, best]) fails Flaw.broken_chain("L3", "L2")
}

test "lines make an offer just when the model can sell each level" (seed: u32) {
  var rng = random.new(seed)
  lines = model.tangled_lines(edit rng)
  if model.can_sell_each_level(lines) {
    expect Offer(lines) succeeds
  } else {
    expect Offer(lines) fails Flaw.conflict(_, _, _) | Flaw.unmet(_, _, _)
  }
}
