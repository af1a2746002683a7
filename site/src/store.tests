import test_tabs { BrowserTab, open_tab, role }
import ./helpers { click_and_accept, open_studio, show_costs, ticked, total }

with test_tabs

test "a tick and all that it brought are undone as one step" {
  tab = open_tab("/")
  tab.click("Standard")
  expect tab.is_disabled("Undo")
  tab.click("Stock images")
  click_and_accept(tab, "Online shop")
  tab.click("Undo")
  expect ticked(tab) == ["Stock images"]
  tab.click("Redo")
  expect total(tab) == "$19,580"
  tab.press("ctrl+z")
  expect total(tab) == "$11,055"
}

test "the studio's edit can be undone only from the studio's view" {
  tab = open_studio()
  tab.click("Edit Project management")
  tab.click("Delete line")
  tab.click("Client view")
  tab.press("ctrl+z")
  expect tab.is_disabled("Undo") and total(tab) == "$9,600"
  show_costs(tab)
  tab.click("Undo")
  tab.click("Client view")
  expect total(tab) == "$10,560"
}

test "the client can't undo past their own steps, or redo the studio's" {
  tab = open_studio()
  for name in ["Project management", "Discovery workshop"] {
    tab.click("Edit {name}")
    tab.click("Delete line")
  }

  tab.click("Undo")
  tab.click("Client view")
  expect tab.is_disabled("Redo")
  tab.click("Packaging")
  tab.click("Undo")
  expect tab.is_disabled("Undo") and total(tab) == "$9,600"
}

test "undo doesn't erase another tab's change" {
  (first, second) = (open_tab("/"), open_tab("/"))
  first.click("Packaging")
  second.click("Launch film")
  expect first.is_disabled("Undo") and not second.is_disabled("Undo")
}

fn is_warning(tab: BrowserTab) -> Bool {
  tab.texts(role(:alert)).any(text => text.starts_with("The saved quote couldn't be read"))
}

test "damaged storage is reported, and not passed off as the studio's quote" {
  tab = open_tab("/")
  tab.store(:local, "project", "damaged")
  tab.reload()
  expect tab.is_visible("The saved quote couldn't be read, so this is the sample.")
}

test "an unreadable quote is kept through changes and reloads, until the studio discards it" {
  set_time_limit(120s)
  tab = open_tab("/")
  tab.store(:local, "project", "garbage")
  tab.reload()
  tab.click("Packaging")
  tab.reload()
  expect is_warning(tab) and not tab.is_visible("Download") and not tab.is_visible("Discard")

  show_costs(tab)
  tab.click("Download")
  expect tab.downloads().map(file => file.text()) == ["garbage"]
  for step in ["Discard", "Cancel"] { tab.click(step) }
  expect is_warning(tab)
  for step in ["Discard", "Discard for good"] { tab.click(step) }
  expect not is_warning(tab)
  tab.reload()
  expect not is_warning(tab) and ticked(tab) == ["Packaging"]
}
