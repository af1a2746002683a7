import test_tabs { BrowserTab, css, open_tab, role }

pub fn total(tab: BrowserTab) -> Text { tab.texts(css(".summary .total .amount")).join(" ") }

pub fn ticked(tab: BrowserTab) -> List<Text> { tab.texts(css(".extra.ticked strong")) }

// Each change that's listed inside the element, as "name | amount | reason".
pub fn changes_in(tab: BrowserTab, element: Str) -> List<Text> {
  names = tab.texts(css("{element} .change .name"))
  amounts = tab.texts(css("{element} .change .amount"))
  reasons = tab.texts(css("{element} .change small"))
  List.filled_by(names.size, at => "{names[at]} | {amounts[at]} | {reasons[at]}")
}

pub fn click_and_accept(tab: BrowserTab, target: Str) {
  tab.click(target)
  tab.click("Make these changes")
}

pub fn open_studio() -> BrowserTab {
  tab = open_tab("/")
  show_costs(tab)
  tab
}

pub fn show_costs(tab: BrowserTab) {
  tab.click("Studio view")
  tab.click("Show costs")
}

// The cells that follow a line's name in the studio's table.
pub fn table_row(tab: BrowserTab, name: Str) -> Text? {
  cells = tab.texts(css(".lines tbody td, .lines tbody th"))
  at = try cells.find_where(cell => cell == name)
  cells[at + 1..at + 7].join(" | ")
}

pub fn pick_line(tab: BrowserTab, rule: Str, name: Str) {
  tab.type(role(:field, rule), name)
  tab.click(role(:option, name))
}
