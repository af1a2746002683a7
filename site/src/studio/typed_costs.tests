// What becomes of a price or a cost while it's being typed. Each test begins from the sample.
import test_tabs { BrowserTab, css, open_tab, role }
import ../helpers { edit_line, open_studio, reasons, show_costs, table_row }

with test_tabs

const what_to_type = "Enter a plain number such as 1.50, with at most 2 decimal places."

fn untouched_screen() -> Text { open_tab("/", browser: "other").screen() }

test "a cost with a dollar sign stays in its field, holds up the save and never reaches the client" {
  (tab, is_deleting, ending) = (open_studio(), each(false, true), each("Save line", "Cancel"))
  tab.click("Edit Photography")
  tab.type("Private cost (USD)", "$1,177")
  steps: List<Text> = if is_deleting {
    ["Delete line", "Keep it"]
  } else {
    [role(:field, "Requires")]
  }

  for step in steps { tab.click(step) }
  expect tab.value("Private cost (USD)") == "$1,177"

  tab.click("Save line")
  expect reasons(tab) == [what_to_type] and tab.stored(:local, "project") is none

  tab.type("Private cost (USD)", "1177")
  tab.click(ending)
  cost = if ending == "Cancel" { "$1,150 | 28%" } else { "$1,177 | 26%" }
  expect table_row(tab, "Photography") == "Extra | Extra | Included | $1,600 | {cost}"
  tab.click("Client view")
  expect tab.screen() == untouched_screen()
}

test "a cost with a percent sign is refused, and doesn't erase the one that the line had" {
  tab = open_studio()
  tab.click("Edit Project management")
  tab.type("Private cost (%)", "7%")
  for step in [role(:field, "Excludes"), "Save line"] { tab.click(step) }
  expect reasons(tab) == [what_to_type]

  tab.click("Cancel")
  expect table_row(tab, "Project management") == "Included | Included | Included | 10% | 6% | 40%"
  expect tab.texts(css(".margin .profit"))[1] == "$4,824 · 46%"
  tab.click("Client view")
  expect tab.screen() == untouched_screen()
}

test "a price with a dollar sign stays in its field too" {
  tab = open_studio()
  tab.click("Edit Photography")
  tab.type("Price (USD)", "$1,700")
  tab.click(role(:field, "Requires"))
  expect tab.value("Price (USD)") == "$1,700"
  tab.click("Save line")
  expect reasons(tab) == [what_to_type] and tab.stored(:local, "project") is none
}

test "a cost that can't be read isn't saved, and a blank one is flagged" {
  tab = open_studio()
  edit_line(tab, "Logo", entries: [("Private cost (USD)", "-5")])
  expect tab.is_visible("Edit line")
  tab.type("Private cost (USD)", "")
  tab.click("Save line")
  expect tab.texts(css(".margin small")) == ["1 line has no cost yet."]
}

// Two that can be read, and then one for each reason that a figure can't be.
const typed_figures: List<Text> = [
  "4321", "4,321.50", "$4321", "4321%", "4321.555", "-4321", "43210000000",
]

// The clicks of each thing that can be done in Photography's form without leaving it.
const detours: List<List<Text>> = [
  ["Name"],
  ["Not taxed", "Not taxed"],
  ["Delete line", "Keep it"],
  [role(:field, "Requires"), css("#editor-title")],
  [role(:field, "Replaces"), css("#editor-title")],
  [role(:field, "Excludes"), css("#editor-title")],
]

test "any price or cost stays as it was typed, whatever else is done in the form or another tab" {
  // This is slow, since each run takes every detour with every figure, in Chromium.
  set_time_limit(240s)
  (tab, field) = (open_studio(), each("Price (USD)", "Private cost (USD)"))
  client = open_tab("/")
  tab.click("Edit Photography")
  for text in typed_figures {
    tab.type(field, text)
    for clicks in detours {
      for target in clicks { tab.click(target) }
      expect tab.value(field) == text
    }

    for pricing in ["Percent", "Fixed"] { tab.type("Priced as", pricing) }
    client.click("Packaging")
    tab.press("escape")
    tab.click("Keep editing")
    expect tab.value(field) == text
  }
}

type Exit = saving | canceling | discarding | deleting | reloading | leaving_the_page

// Goes from the open form to the client's view.
fn leave_by(tab: BrowserTab, exit: Exit) {
  match exit {
    :saving => {
      tab.click("Save line")
      if tab.is_visible("Edit line") { tab.click("Cancel") }
    }
    :canceling => tab.click("Cancel")
    :discarding => {
      tab.press("escape")
      tab.click("Discard")
    }
    :deleting => for step in ["Delete line", "Delete"] { tab.click(step) }
    :reloading => tab.reload()
    :leaving_the_page => tab.fire_event("Save line", "pagehide")
  }

  if tab.is_visible("Client view") { tab.click("Client view") }
}

test "whatever cost is typed, and however its form is left, the client sees what a new tab would" {
  // This is slow, since each run opens a form and a new tab for every figure, in Chromium.
  set_time_limit(240s)
  (tab, exit) = (open_tab("/"), Exit.all[each(0..Exit.all.size)])
  tab.set_allowed(:dialogs, true)
  is_still_typing = each(false, true)
  for at, text in typed_figures {
    tab.store(:local, "project", none)
    show_costs(tab)
    tab.click("Edit Photography")
    tab.type("Private cost (USD)", text)
    if not is_still_typing {
      for target in detours[at % detours.size] { tab.click(target) }
    }

    leave_by(tab, exit)
    fresh = open_tab("/")
    expect tab.screen() == fresh.screen()
    fresh.close()
  }
}
