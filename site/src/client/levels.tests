import test_tabs { css, open_tab }
import ../helpers { changes_in, click_and_accept, open_studio, set_billing, ticked, total }

with test_tabs

test "each level shows what it includes, and its price with project management" {
  tab = open_tab("/")
  expect tab.texts(css(".level-price")) == ["$5,940", "$10,560", "$17,820"]
  expect tab.texts(css(".level:first-child li"))
    == ["Discovery workshop", "Logo", "One-page site", "Project management"]
}

test "a level's discount shows on its card, and an upgrade doesn't change it" {
  set_time_limit(120s)
  tab = open_studio()
  set_billing(tab, [("Off Standard (%)", "5"), ("Off Full (%)", "10")])
  tab.click("Client view")
  expect tab.texts(css(".level-price, .level-note"))
    == ["$5,940", "$10,032", "Saves $528", "$16,038", "Saves $1,782"]
  expect tab.texts(css(".outcome b"))[0] == "+$3,080 to your total"
  click_and_accept(tab, "Multi-page site")
  expect changes_in(tab, ".summary .adjustments")
    == ["Level discount | −$528 | 5% of Standard's $10,560"]
  expect total(tab) == "$13,112"
}

test "the chosen level outlasts a reload" {
  tab = open_tab("/")
  expect tab.texts(css(".level.chosen button")) == ["Standard"]
  tab.click("Full")
  tab.reload()
  expect tab.texts(css(".level.chosen button")) == ["Full"]
}

test "an extra that the next level includes isn't charged again" {
  tab = open_tab("/")
  tab.click("Packaging")
  tab.click("Full")
  expect total(tab) == "$17,820" and ticked(tab).is_empty()
  tab.click("Standard")
  expect total(tab) == "$12,980" and tab.is_checked("Packaging")
}
