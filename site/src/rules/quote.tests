import ./fixtures { ids, make_line }
import ./reach { declined }

fn small_offer() -> Offer {
  Offer([
    make_line(1, role: :included),
    make_line(2, replaces: [1]),
    make_line(3, requires: [1, 4]),
    make_line(4),
    make_line(5, excludes: [4]),
    make_line(6, replaces: [4]),
  ])
}

fn picking(picked: List<LineId>) -> Quote? {
  Quote.checked(small_offer(), Choice { level: :basic, picked })
}

test "an upgrade takes the place of what it replaces, and meets needs for it" {
  quote = picking([2, 3, 6]) else panic("these fit")
  expect ids(quote.scope()) == [2, 3, 6]
  expect quote.replacement_for(1)?.id == 2
  expect ids(declined(quote)) == [5]
}

test "a choice that breaks a rule makes no quote" {
  expect picking([3]) is none
  expect picking([4, 5]) is none
  expect picking([4, 6]) is none
}
