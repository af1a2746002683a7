import random
import test_tabs { css, open_tab }
import ../helpers {
  edit_line, open_copy, open_studio, replace_with, set_billing, show_costs, total,
}
import ../rules/fixtures { drawn_quote }
import ../rules/heading { Currency, Heading }
import ../rules/model

with test_tabs

test "a saved copy brings back the lines, the costs and the client's choice" {
  tab = open_tab("/")
  tab.click("Packaging")
  show_costs(tab)
  tab.click("File")
  tab.click("Save a copy, with costs")
  file = tab.downloads()[0]
  expect file.name == "Private costing for Ostra Coffee Roasters.json"

  replace_with(tab, "New blank quote")
  expect tab.texts(css(".margin .cost")) == ["$0", "$0", "$0", "$0"]
  open_copy(tab, file.body)
  expect tab.texts(css(".margin .cost")) == ["$3,324", "$5,736", "$10,222", "$7,108"]
}

test "a file that's damaged or breaks a rule is refused" {
  sample = json.encode(sample_project().saved())
  shop_alone = sample.replace(`"picked":[]`, `"picked":[5]`)

  // Subscriptions would replace the Multi-page site, but not the One-page site that that replaces.
  broken_chain = sample.replace(`"requires":[5],"replaces":[]`, `"requires":[5],"replaces":[4]`)
  texts: List<Text> = [shop_alone, broken_chain, "not a quote"]
  text = texts[each(0..3)]
  tab = open_studio()
  open_copy(tab, text.bytes)
  expect tab.is_visible("That file isn't a quote that this page can open.")
  tab.click("Cancel")
  expect tab.is_disabled("Undo")
}

test "the next client starts without the last one's name or extras" {
  tab = open_tab("/")
  tab.click("Packaging")
  show_costs(tab)
  replace_with(tab, "New client, same lines")
  tab.click("Client view")
  expect tab.is_visible("Proposal") and tab.is_visible("Marlow Studio") and total(tab) == "$10,560"
}

test "a blank quote says what's missing on each screen" {
  tab = open_studio()
  replace_with(tab, "New blank quote")
  expect tab.is_visible("There are no lines yet. Add the first piece of work that you offer.")
  tab.click("Client view")
  expect tab.is_visible("Standard has no optional extras.") and total(tab) == "$0"
  tab.click("Finished quote")
  expect tab.texts(css("main .grand-total .amount")) == ["$0.00"]
}

test "opening the sample puts back its prices and drops the tax, until that's undone" {
  (studio, client) = (open_studio(), open_tab("/"))
  edit_line(studio, "Logo", entries: [("Price (USD)", "3000")])
  set_billing(studio, [("Tax name", "VAT"), ("Tax rate (%)", "20")])
  replace_with(studio, "Open the sample")
  expect client.texts(css(".level-price")) == ["$5,940", "$10,560", "$17,820"]
  studio.click("Undo")
  expect client.texts(css(".level-price")) == ["$7,920", "$12,672", "$21,384"]
}

test "a new client or a blank quote keeps what another tab saved while its question was open" {
  (first, second, is_blank) = (open_studio(), open_studio(), each(false, true))
  first.click("File")
  first.click(if is_blank { "New blank quote" } else { "New client, same lines" })
  edit_line(second, "Logo", entries: [("Price (USD)", "3000")])
  set_billing(second, [("Tax name", "VAT"), ("Tax rate (%)", "20")])

  first.click("Replace")
  for tab in [first, second] {
    expect tab.count(css(".lines [aria-label^='Edit ']")) == if is_blank { 0 } else { 14 }
    tab.click("Discounts, tax and payments")
    expect tab.value("Tax name") == "VAT" and tab.value("Tax rate (%)") == "20.000"
    for step in ["Cancel", "Client view"] { tab.click(step) }
    expect tab.texts(css(".level-price")).join(" ")
      == if is_blank { "$0 $0 $0" } else { "$7,920 $12,672 $21,384" }
  }
}

test "whatever another tab saves meanwhile, Replace keeps what it should of just that" {
  (tab, is_blank, is_heard) = (open_studio(), each(false, true), each(true, false))
  var rng = random.new(7)
  for round in 0..4 {
    tab.click("File")
    tab.click(if is_blank { "New blank quote" } else { "New client, same lines" })
    quote = drawn_quote(edit rng)
    theirs = Project {
      heading: Heading {
        studio: "S{round}",
        client: "C",
        project: "P",
        terms: "T{round}",
        currency: Currency.all[round],
      },
      quote,
      billing: model.drawn_billing(edit rng),
      costs: Map.of(quote.offer.lines, line => (line.id, model.drawn_price(edit rng))),
    }

    tab.store(:local, "project", json.encode(theirs.saved()), is_heard: is_heard)
    tab.click("Replace")
    kept = json.decode<SavedProject>(tab.stored(:local, "project") else "").opened()
    expect kept.heading == Heading { ..theirs.heading, client: "", project: "" }
    expect kept.billing.tax == theirs.billing.tax
      and kept.billing.schedule == theirs.billing.schedule
    if is_blank {
      expect kept.quote.offer.lines.is_empty() and kept.costs.size == 0
    } else {
      expect kept.quote.offer == quote.offer and kept.costs == theirs.costs
      expect kept.billing.level_discounts == theirs.billing.level_discounts
    }
  }
}
