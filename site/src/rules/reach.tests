import ./billing { Billing }
import ./fixtures { ids, make_line, quote_of }
import ./preview { Preview }

test "an alternative that the client turned down is declined" {
  lines = [make_line(1, replaces: [2]), make_line(2, replaces: [1])]
  expect ids(declined(quote_of(lines, picked: [1]))) == [2]
}

test "an extra that can't be had says why" {
  lines = [
    make_line(0, role: :included, replaces: [1]),
    make_line(1),
    make_line(2, excludes: [0]),
    make_line(3, requires: [5]),
    make_line(4, requires: [2]),
    make_line(5, role: :absent),
  ]
  quote = quote_of(lines)
  expect lines[1..5].all(line => Preview.of(quote, Billing {}, :add(line.id)) is none)
  expect quote.offer.lines[1..5].map(line => obstacle_to(line, quote))
    == [:covered_by("L0"), :conflicts_with("L0"), :needs("L5"), :tangled]
}
