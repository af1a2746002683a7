// Helpers that work the page and read it back. Those that make lines and quotes are in
// rules/fixtures.tests.
import json
import test_tabs { BrowserTab, css, open_tab, role }
import ./private/project { Costs, Project }
import ./rules/billing { Billing }
import ./rules/heading { Heading }
import ./rules/line { Line }
import ./rules/price { Money, Price }
import ./rules/quote { Quote }

pub fn total(tab: BrowserTab) -> Text { tab.texts(css(".summary .total .amount")).join(" ") }

pub fn ticked(tab: BrowserTab) -> List<Text> { tab.texts(css(".extra.ticked strong")) }

// Each change that's listed inside the element, as "name | amount | reason".
pub fn changes_in(tab: BrowserTab, element: Str) -> List<Text> {
  names = tab.texts(css("{element} .change .name"))
  amounts = tab.texts(css("{element} .change .amount"))
  reasons = tab.texts(css("{element} .change small"))
  List.filled_by(names.size, at => "{names[at]} | {amounts[at]} | {reasons[at]}")
}

// Reads the amount that a text begins with, such as "−$1,800". No amount is drawn for zero.
pub fn amount_in(text: Str) -> Money {
  if text.is_empty() { return 0 }
  figure = text.cut(' ').0.replace("$", "").replace(",", "").replace("+", "").replace("−", "-")
  Money.read(figure) else panic("the text should begin with an amount")
}

pub fn sum_of(tab: BrowserTab, selector: Str) -> Money {
  tab.texts(css(selector)).sum(text => amount_in(text))
}

// All that the paper has from the subtotal to the last payment.
pub fn reckoning(tab: BrowserTab) -> List<Text> {
  tab.click("Finished quote")
  names = tab.texts(css("main :is(.adjustments, .payments) tr:not(:has(.eyebrow)) th"))
  amounts = tab.texts(css("main :is(.adjustments, .payments) td"))
  var rows = List.filled_by(names.size, at => "{names[at]} | {amounts[at]}")
  rows.insert(tab.count(css("main .adjustments tr")), tab.texts(css("main .grand-total"))[0])
  tab.click("Options")
  rows
}

pub fn click_and_accept(tab: BrowserTab, target: Str) {
  tab.click(target)
  tab.click("Make these changes")
}

pub fn click_without_preview(tab: BrowserTab, target: Str) {
  tab.click(target)
  expect not tab.is_visible("Make these changes")
}

// Opens the page in a browser that has this text stored as its quote.
pub fn opened_with(text: Str) -> BrowserTab {
  tab = open_tab("/")
  tab.store(:local, "project", text)
  tab.reload()
  tab
}

pub fn open_studio() -> BrowserTab {
  tab = open_tab("/")
  show_costs(tab)
  tab
}

pub fn show_costs(tab: BrowserTab) {
  tab.click("Studio view")
  tab.click("Show costs")
}

// The cells that follow a line's name in the studio's table.
pub fn table_row(tab: BrowserTab, name: Str) -> Text? {
  cells = tab.texts(css(".lines tbody td, .lines tbody th"))
  at = try cells.find_where(cell => cell == name)
  cells[at + 1..at + 7].join(" | ")
}

pub fn pick_line(tab: BrowserTab, rule: Str, name: Str) {
  tab.type(role(:field, rule), name)
  tab.click(role(:option, name))
}

// Types in a new line's form, and sends it. `entries` are other fields, with the text for each.
pub fn add_line(
  tab: BrowserTab,
  name: Str,
  price: Str,
  entries: [(Text, Text)] = [],
  requires: [Text] = [],
  replaces: [Text] = [],
) {
  tab.click("Add a line")
  tab.type("Name", name)
  tab.type("Price (USD)", price)
  save_line(tab, entries, requires, replaces)
}

// The same, in the form of a line that's there already.
pub fn edit_line(
  tab: BrowserTab,
  name: Str,
  entries: [(Text, Text)] = [],
  requires: [Text] = [],
  replaces: [Text] = [],
) {
  tab.click("Edit {name}")
  save_line(tab, entries, requires, replaces)
}

fn save_line(tab: BrowserTab, entries: [(Text, Text)], requires: [Text], replaces: [Text]) {
  for (field, text) in entries { tab.type(field, text) }
  for name in requires { pick_line(tab, "Requires", name) }
  for name in replaces { pick_line(tab, "Replaces", name) }
  tab.click("Save line")
}

// Opens the studio's view, and adds two upgrades of Photography.
pub fn open_with_two_shoots() -> BrowserTab {
  tab = open_studio()
  add_line(tab, "Studio shoot", "3000", replaces: ["Photography"])
  add_line(tab, "Location shoot", "3500", replaces: ["Photography"])
  tab
}

// Clicks "Not taxed" in the line's form, and sends it.
pub fn toggle_tax(tab: BrowserTab, name: Str) {
  for step in ["Edit {name}", "Not taxed", "Save line"] { tab.click(step) }
}

// Types in the form for discounts, tax and payments, and sends it.
pub fn set_billing(tab: BrowserTab, entries: [(Text, Text)], payments: [(Text, Text)] = []) {
  tab.click("Discounts, tax and payments")
  for (field, text) in entries { tab.type(role(:field, field), text) }
  for at, (name, share) in payments {
    tab.click("Add a payment")
    tab.type("Payment {at + 1} name", name)
    tab.type("Payment {at + 1} (%)", share)
  }

  tab.click("Save settings")
}

// Gives the studio's tab and the client's, with both discounts, the tax and the payments set, and
// Launch film ticked.
pub fn with_everything_set() -> (BrowserTab, BrowserTab) {
  (studio, client) = (open_studio(), open_tab("/"))
  set_billing(
    studio,
    [
      ("Off Standard (%)", "5"),
      ("Off Full (%)", "10"),
      ("Label (optional)", "Returning client"),
      ("Given as", "Percent"),
      ("Discount (%)", "7.5"),
      ("Tax name", "Sales tax"),
      ("Tax rate (%)", "8.875"),
    ],
    payments: [("On signing", "50"), ("On design approval", "25"), ("On delivery", "25")],
  )
  client.click("Launch film")
  (studio, client)
}

// Why the open form wasn't saved.
pub fn reasons(tab: BrowserTab) -> List<Text> {
  tab.texts(css(".editor :is(.alert, .field-error)"))
}

// Picks this item of the File menu, and says yes.
pub fn replace_with(tab: BrowserTab, item: Str) {
  for step in ["File", item, "Replace"] { tab.click(step) }
}

pub fn open_copy(tab: BrowserTab, body: [u8]) {
  tab.add_file("copy.json", "application/json", body)
  tab.click("File")
  tab.click("Open a saved copy")
  tab.drop_files(css(".drop-zone"), ["copy.json"])
}

// Puts this quote on the page, as another tab would.
pub fn load(tab: BrowserTab, quote: Quote, costs: Costs = Map(), billing: Billing = Billing {}) {
  project = Project { heading: Heading {}, quote, billing, costs }
  tab.store(:local, "project", json.encode(project.saved()))
}

pub fn names_of(lines: [Line]) -> List<Text> { lines.map(line => line.name) }

// These write prices without words.stet, so that a slip there shows.
pub fn exact_dollars(amount: Money) -> Text {
  cents = amount.units.abs()
  sign = if amount < 0 { "-" } else { "" }
  "{sign}${(cents / 100).with_commas()}.{(cents % 100).zero_pad(2)}"
}

pub fn dollars(amount: Money) -> Text { exact_dollars(amount).replace(".00", "") }

pub fn price_tag(price: Price) -> Text {
  match price {
    :fixed(amount) => dollars(amount)
    :percent(rate) if rate.units % 100 == 0 => "{rate.units / 100}%"
    :percent(rate) => "{rate}%".replace("0%", "%")
  }
}
