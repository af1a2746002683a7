// The client's screen keeps up with a large offer, or else this would run out of time.
import test_tabs { open_tab }
import ../helpers { changes_in, load, ticked, total }
import ../rules/fixtures { quote_of, services }

with test_tabs

test "an offer of 53 lines keeps up with ticks, a reload and a move that drops an add-on" {
  tab = open_tab("/")
  load(tab, quote_of(services(13, [:fixed(200), :fixed(300)]), level: :standard))
  tab.click("Add-on 13")
  for number in 1..13 { tab.click("Add-on {number}") }
  tab.reload()
  expect total(tab) == "$2,050"

  tab.click("Basic")
  expect changes_in(tab, ".group-drops").has("Add-on 13 | −$50 | Requires Service 13")
  tab.click("Make these changes")
  expect ticked(tab).size == 24 and total(tab) == "$1,800"
}
