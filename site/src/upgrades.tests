// Upgrades that the studio adds to the sample, from its form to the client's paper.
import test_tabs { BrowserTab, css }
import ./helpers {
  add_line, changes_in, click_and_accept, edit_line, open_studio, reasons, ticked, total,
}

with test_tabs

// The rules on the card of the last extra.
fn last_rules(tab: BrowserTab) -> List<Text> { tab.texts(css(".extra:last-child .rule")) }

test "an upgrade brings what its plain version requires, and drops what that excludes" {
  set_time_limit(120s)
  tab = open_studio()
  add_line(tab, "Shop Pro", "6000", replaces: ["Online shop"])
  tab.click("Client view")
  tab.click("Rush delivery")
  expect total(tab) == "$12,000"
  expect last_rules(tab) == [
    "Requires Multi-page site and Photography",
    "Replaces Online shop",
    "Not with Rush delivery",
  ]
  expect tab.texts(css(".ticked .rule")) == ["Not with Online shop, Launch film, or Shop Pro"]

  tab.click("Shop Pro")
  expect changes_in(tab, ".group-adds") == [
    "Multi-page site | +$4,600 | Required by Shop Pro",
    "Photography | +$1,600 | Required by Shop Pro",
    "Shop Pro | +$6,000 | ",
  ]
  expect changes_in(tab, ".group-drops") == [
    "One-page site | −$1,800 | Replaced by Multi-page site",
    "Rush delivery | −$1,440 | Can't go with Shop Pro",
  ]
  tab.click("Make these changes")
  expect total(tab) == "$22,000"
}

test "an upgrade follows edits to its plain version, and its form keeps only what was entered" {
  set_time_limit(120s)
  tab = open_studio()
  add_line(tab, "Shop Pro", "6000", replaces: ["Online shop"])
  edit_line(tab, "Shop Pro", entries: [("In Basic", "Included")])
  expect reasons(tab)
    == ["Basic would include Shop Pro without Multi-page site, which it requires."]

  for step in ["Cancel", "Edit Online shop", "Remove: Photography", "Save line", "Edit Shop Pro"] {
    tab.click(step)
  }

  expect tab.texts(css(".picker")).map(text => text.contains("×")) == [false, true, false]

  for step in ["Cancel", "Client view"] { tab.click(step) }
  click_and_accept(tab, "Shop Pro")
  expect ticked(tab) == ["Multi-page site", "Shop Pro"] and total(tab) == "$20,240"
}

test "an upgrade of Photography doesn't let Stock images in" {
  set_time_limit(120s)
  tab = open_studio()
  add_line(tab, "Studio shoot", "3000", replaces: ["Photography"])
  expect tab.texts(css(".dead-end"))
    == ["Stock images can't be picked in Full. Can't go with Photography, which Full includes."]
  for step in ["Client view", "Full"] { tab.click(step) }
  expect tab.is_disabled("Stock images")
}

test "an upgrade of two lines that exclude each other doesn't conflict with itself" {
  set_time_limit(120s)
  tab = open_studio()
  add_line(tab, "Image bundle", "1900", replaces: ["Photography", "Stock images"])
  for step in ["Client view", "Full"] { tab.click(step) }
  click_and_accept(tab, "Image bundle")
  expect total(tab) == "$18,150"
  expect last_rules(tab) == ["Replaces Stock images and Photography"]
}

fn open_with_two_shoots() -> BrowserTab {
  tab = open_studio()
  add_line(tab, "Studio shoot", "3000", replaces: ["Photography"])
  add_line(tab, "Location shoot", "3500", replaces: ["Photography"])
  tab
}

test "ticking a second upgrade of one line previews dropping the first, which is then declined" {
  set_time_limit(120s)
  tab = open_with_two_shoots()
  for step in ["Client view", "Full"] { tab.click(step) }
  expect tab.is_disabled("Stock images")
  click_and_accept(tab, "Studio shoot")
  expect total(tab) == "$19,360"

  tab.click("Location shoot")
  expect changes_in(tab, ".group-drops")
    == ["Studio shoot | −$3,000 | Can't go with Location shoot, which also replaces Photography"]
  tab.click("Make these changes")
  expect total(tab) == "$19,910"
  expect last_rules(tab) == ["Replaces Photography", "Not with Stock images or Studio shoot"]
  tab.click("Finished quote")
  expect tab.texts(css("main .declined li")).has("Studio shoot $3,000")
}

test "a level can't include two upgrades of one line" {
  set_time_limit(120s)
  tab = open_with_two_shoots()
  for name in ["Studio shoot", "Location shoot"] {
    edit_line(tab, name, entries: [("In Full", "Included")])
  }

  expect reasons(tab)
    == ["Full would include both Studio shoot and Location shoot, which can't go together."]
  tab.click("Cancel")
  expect tab.texts(css(".dead-end")).last()
    == "Location shoot can't be picked in Full. Can't go with Studio shoot, which Full includes."
}
