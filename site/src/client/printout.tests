import test_tabs { css, open_tab, wait }
import ../helpers { click_and_accept }

with test_tabs

test "the finished quote has the chosen scope, with the declined extras beneath" {
  tab = open_tab("/")
  click_and_accept(tab, "Online shop")
  tab.click("Finished quote")
  expect tab.texts(css("main th.eyebrow, main th strong")) == [
    "Included in Standard",
    "Discovery workshop",
    "Identity system",
    "Brand guidelines",
    "Project management",
    "Chosen extras",
    "Multi-page site",
    "Online shop",
    "Photography",
  ]
  expect tab.texts(css("main td"))
    == ["$1,200.00", "$5,200.00", "$1,400.00", "$1,780.00", "$4,600.00", "$3,800.00", "$1,600.00"]
  expect tab.texts(css("main em")) == ["10% of $17,800.00", "in place of One-page site"]
  expect tab.texts(css("main .grand-total .amount")) == ["$19,580.00"]
  expect tab.texts(css("main .declined li")) == [
    "Subscriptions $1,500",
    "Stock images $450",
    "Packaging $2,200",
    "Launch film $2,900",
    "Rush delivery 15%",
  ]
}

test "a preview that hasn't been accepted isn't printed" {
  tab = open_tab("/")
  tab.click("Online shop")
  expect tab.is_visible("Add Online shop?") and not tab.is_visible("$10,560.00")
  tab.set_printing(true)
  expect not tab.is_visible("Add Online shop?") and tab.is_visible("$10,560.00")
}

test "the date moves on if the page is left open" {
  tab = open_tab("/")
  tab.click("Finished quote")
  yesterday = tab.texts(css("main .today"))
  wait(24h)
  expect tab.texts(css("main .today")) != yesterday
}
