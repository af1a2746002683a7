// What becomes of a price or a cost while it's being typed. Each test begins from the sample.
import test_tabs { BrowserTab, css, open_tab, role }
import ./helpers { open_studio, table_row }

with test_tabs

const what_to_type = "Enter a plain number such as 1.50, with at most 2 decimal places."

fn reasons(tab: BrowserTab) -> List<Text> { tab.texts(css(".editor :is(.alert, .field-error)")) }

fn untouched_screen() -> Text { open_tab("/", browser: "other").screen() }

test "a cost with a dollar sign stays in its field, holds up the save and never reaches the client" {
  set_time_limit(120s)
  (tab, is_deleting, ending) = (open_studio(), each(false, true), each("Save line", "Cancel"))
  tab.click("Edit Photography")
  tab.type("Private cost (USD)", "$1,177")
  steps: List<Text> = if is_deleting {
    ["Delete line", "Keep it"]
  } else {
    [role(:field, "Requires")]
  }

  for step in steps { tab.click(step) }
  expect tab.value("Private cost (USD)") == "$1,177"

  tab.click("Save line")
  expect reasons(tab) == [what_to_type] and tab.stored(:local, "project") is none

  tab.type("Private cost (USD)", "1177")
  tab.click(ending)
  cost = if ending == "Cancel" { "$1,150 | 28%" } else { "$1,177 | 26%" }
  expect table_row(tab, "Photography") == "Extra | Extra | Included | $1,600 | {cost}"
  tab.click("Client view")
  expect tab.screen() == untouched_screen()
}

test "a cost with a percent sign is refused, and doesn't erase the one that the line had" {
  set_time_limit(120s)
  tab = open_studio()
  tab.click("Edit Project management")
  tab.type("Private cost (%)", "7%")
  for step in [role(:field, "Excludes"), "Save line"] { tab.click(step) }
  expect reasons(tab) == [what_to_type]

  tab.click("Cancel")
  expect table_row(tab, "Project management") == "Included | Included | Included | 10% | 6% | 40%"
  expect tab.texts(css(".margin .profit"))[1] == "$4,824 · 46%"
  tab.click("Client view")
  expect tab.screen() == untouched_screen()
}

test "a price with a dollar sign stays in its field too" {
  set_time_limit(120s)
  tab = open_studio()
  tab.click("Edit Photography")
  tab.type("Price (USD)", "$1,700")
  tab.click(role(:field, "Requires"))
  expect tab.value("Price (USD)") == "$1,700"
  tab.click("Save line")
  expect reasons(tab) == [what_to_type] and tab.stored(:local, "project") is none
}
