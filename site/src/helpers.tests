import test_tabs { BrowserTab, css }

pub fn total(tab: BrowserTab) -> Text { tab.texts(css(".summary .total .amount")).join(" ") }

pub fn ticked(tab: BrowserTab) -> List<Text> { tab.texts(css(".extra.ticked strong")) }

// Each change that's listed inside the element, as "name | amount | reason".
pub fn changes_in(tab: BrowserTab, element: Str) -> List<Text> {
  names = tab.texts(css("{element} .change .name"))
  amounts = tab.texts(css("{element} .change .amount"))
  reasons = tab.texts(css("{element} .change small"))
  List.filled_by(names.size, at => "{names[at]} | {amounts[at]} | {reasons[at]}")
}

pub fn click_and_accept(tab: BrowserTab, target: Str) {
  tab.click(target)
  tab.click("Make these changes")
}
