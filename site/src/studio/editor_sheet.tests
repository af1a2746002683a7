import test_tabs { role }
import ../helpers { edit_line, open_studio, reasons, set_billing }

with test_tabs

test "a line's problem goes once a field or a rule's search is changed" {
  tab = open_studio()
  edit_line(tab, "Logo", entries: [("Name", "")])
  expect reasons(tab) == ["Give the line a name."]
  tab.type(role(:field, each("Description for the client", "Requires")), "Pack")
  expect reasons(tab).is_empty()
}

test "a billing problem goes once a field is changed" {
  tab = open_studio()
  set_billing(tab, [("Tax rate (%)", "20")])
  expect reasons(tab) == ["Give the tax a name."]
  tab.type("Label (optional)", "Friend")
  expect reasons(tab).is_empty()
}
