import json
import random
import test_tabs { BrowserTab, css, open_tab, role }
import ./private/project { Costs, Project }
import ./rules/billing { Billing }
import ./rules/heading { Heading }
import ./rules/line { Level, Line }
import ./rules/model
import ./rules/offer { Offer }
import ./rules/price { Money, Price }
import ./rules/quote { Choice, Quote }

pub fn total(tab: BrowserTab) -> Text { tab.texts(css(".summary .total .amount")).join(" ") }

pub fn ticked(tab: BrowserTab) -> List<Text> { tab.texts(css(".extra.ticked strong")) }

// Each change that's listed inside the element, as "name | amount | reason".
pub fn changes_in(tab: BrowserTab, element: Str) -> List<Text> {
  names = tab.texts(css("{element} .change .name"))
  amounts = tab.texts(css("{element} .change .amount"))
  reasons = tab.texts(css("{element} .change small"))
  List.filled_by(names.size, at => "{names[at]} | {amounts[at]} | {reasons[at]}")
}

pub fn click_and_accept(tab: BrowserTab, target: Str) {
  tab.click(target)
  tab.click("Make these changes")
}

pub fn open_studio() -> BrowserTab {
  tab = open_tab("/")
  show_costs(tab)
  tab
}

pub fn show_costs(tab: BrowserTab) {
  tab.click("Studio view")
  tab.click("Show costs")
}

// The cells that follow a line's name in the studio's table.
pub fn table_row(tab: BrowserTab, name: Str) -> Text? {
  cells = tab.texts(css(".lines tbody td, .lines tbody th"))
  at = try cells.find_where(cell => cell == name)
  cells[at + 1..at + 7].join(" | ")
}

pub fn pick_line(tab: BrowserTab, rule: Str, name: Str) {
  tab.type(role(:field, rule), name)
  tab.click(role(:option, name))
}

// Types in the form for discounts, tax and payments, and sends it.
pub fn set_billing(tab: BrowserTab, entries: [(Text, Text)], payments: [(Text, Text)] = []) {
  tab.click("Discounts, tax and payments")
  for (field, text) in entries { tab.type(role(:field, field), text) }
  for at, (name, share) in payments {
    tab.click("Add a payment")
    tab.type("Payment {at + 1} name", name)
    tab.type("Payment {at + 1} (%)", share)
  }

  tab.click("Save settings")
}

pub fn open_copy(tab: BrowserTab, body: [u8]) {
  tab.add_file("copy.json", "application/json", body)
  tab.click("File")
  tab.click("Open a saved copy")
  tab.drop_files(css(".drop-zone"), ["copy.json"])
}

// Puts this quote on the page, as another tab would.
pub fn load(tab: BrowserTab, quote: Quote, costs: Costs = Map(), billing: Billing = Billing {}) {
  project = Project { heading: Heading {}, quote, billing, costs }
  tab.store(:local, "project", json.encode(project.saved()))
}

// A random offer, with a choice that the model says can be sold.
pub fn drawn_quote(edit rng: random.Rng) -> Quote {
  lines = model.sellable_lines(edit rng)
  level = Level.all[rng.below(3)]
  picks = model.every_valid_pick(lines, level)
  choice = Choice { level, picked: picks[rng.below(picks.size)] }
  Quote.checked(Offer(lines), choice) else panic("the model's choice should fit")
}

// The same quote, with some of its lines marked as not taxed.
pub fn partly_taxed(quote: Quote, edit rng: random.Rng) -> Quote {
  var lines = copy quote.offer.lines
  for edit line in lines { line.is_untaxed = rng.below(3) == 0 }
  Quote.checked(Offer(lines), quote.choice) else panic("no rule depends on tax")
}

pub fn names_of(lines: [Line]) -> List<Text> { lines.map(line => line.name) }

// These write prices without words.stet, so that a slip there shows.
pub fn exact_dollars(amount: Money) -> Text {
  cents = amount.units.abs()
  sign = if amount < 0 { "-" } else { "" }
  "{sign}${(cents / 100).with_commas()}.{(cents % 100).zero_pad(2)}"
}

pub fn dollars(amount: Money) -> Text { exact_dollars(amount).replace(".00", "") }

pub fn price_tag(price: Price) -> Text {
  match price {
    :fixed(amount) => dollars(amount)
    :percent(rate) if rate.units % 100 == 0 => "{rate.units / 100}%"
    :percent(rate) => "{rate}%".replace("0%", "%")
  }
}
