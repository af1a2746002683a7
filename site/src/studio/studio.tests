import test_tabs { css, open_tab }
import ../helpers { open_studio, table_row }

with test_tabs

test "the margins cover each level, and follow the client's choice in another tab" {
  tab = open_studio()
  open_tab("/").click("Packaging")
  expect tab.texts(css(".margin .price")) == ["$5,940", "$10,560", "$17,820", "$12,980"]
  expect tab.texts(css(".margin .cost")) == ["$3,324", "$5,736", "$10,222", "$7,108"]
  expect tab.texts(css(".margin .profit"))
    == ["$2,616 · 44%", "$4,824 · 46%", "$7,598 · 43%", "$5,872 · 45%"]
}

test "the table has each line's roles, price, cost and margin" {
  tab = open_studio()
  expect table_row(tab, "One-page site")
    == "Included | Included | Not offered | $1,800 | $1,050 | 42%"
  expect table_row(tab, "Launch film") == "Not offered | Extra | Extra | $2,900 | $1,980 | 32%"
  expect table_row(tab, "Rush delivery") == "Extra | Extra | Extra | 15% | 9% | 40%"
}
