import test_tabs { css, open_tab }
import ../helpers {
  changes_in, click_and_accept, click_without_preview, edit_line, open_studio, set_billing, ticked,
  total,
}

with test_tabs

test "each level shows what it includes, and its price with project management" {
  tab = open_tab("/")
  expect tab.texts(css(".level-price")) == ["$5,940", "$10,560", "$17,820"]
  expect tab.texts(css(".level:first-child li"))
    == ["Discovery workshop", "Logo", "One-page site", "Project management"]
}

test "a level's discount shows on its card, and an upgrade doesn't change it" {
  tab = open_studio()
  set_billing(tab, [("Off Standard (%)", "5"), ("Off Full (%)", "10")])
  tab.click("Client view")
  expect tab.texts(css(".level-price, .level-note"))
    == ["$5,940", "$10,032", "Saves $528", "$16,038", "Saves $1,782"]
  expect tab.texts(css(".outcome b"))[0] == "+$3,080 to your total"
  click_and_accept(tab, "Multi-page site")
  expect changes_in(tab, ".summary .adjustments")
    == ["Level discount | −$528 | 5% of Standard's $10,560"]
  expect total(tab) == "$13,112"
}

test "the chosen level outlasts a reload" {
  tab = open_tab("/")
  expect tab.texts(css(".level.chosen button")) == ["Standard"]
  tab.click("Full")
  tab.reload()
  expect tab.texts(css(".level.chosen button")) == ["Full"]
}

test "an extra that the next level includes isn't charged again" {
  tab = open_tab("/")
  tab.click("Packaging")
  tab.click("Full")
  expect total(tab) == "$17,820" and ticked(tab).is_empty()
  tab.click("Standard")
  expect total(tab) == "$12,980" and tab.is_checked("Packaging")
}

test "a remembered tick is lost with no preview at a level that doesn't offer its line" {
  tab = open_studio()
  edit_line(tab, "Packaging", entries: [("In Basic", "Not offered")])
  for step in ["Client view", "Packaging"] { tab.click(step) }
  expect total(tab) == "$12,980"

  for level in ["Full", "Basic", "Standard"] { click_without_preview(tab, level) }
  expect total(tab) == "$10,560" and ticked(tab).is_empty()
}

test "an upgrade that one level needed stays, with no preview, at a level that doesn't" {
  tab = open_studio()
  edit_line(tab, "One-page site", entries: [("In Basic", "Not offered")])
  edit_line(tab, "Stock images", requires: ["One-page site"])
  for step in ["Client view", "Stock images"] { tab.click(step) }
  expect total(tab) == "$11,055"

  tab.click("Basic")
  expect tab.texts(css(".group-adds .name")).has("Multi-page site")
  tab.click("Make these changes")
  expect total(tab) == "$9,515"

  click_without_preview(tab, "Standard")
  expect ticked(tab) == ["Multi-page site", "Stock images"] and total(tab) == "$14,135"
}
