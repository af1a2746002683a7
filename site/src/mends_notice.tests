import json
import test_tabs { BrowserTab, css }
import ./helpers { open_copy, open_studio, opened_with, show_costs, table_row, ticked, total }
import ./rules/billing { Billing }

with test_tabs

// The page saved this while upgrades kept only their own rules. It's the sample with Shop Pro,
// which replaces Online shop, ticked beside Rush delivery.
const shop_pro: Str = embed "golden/shop_pro_19500.json"

fn mends(tab: BrowserTab) -> List<Text> { tab.texts(css(".mends li")) }

// A stored quote, less the fields that were added since `shop_pro` was saved. Each is only taken
// out if it has its default, and a field that's added later has to be listed here too.
fn without_newer_fields(stored: Text) -> Text {
  newer: List<Text> = [
    `,"mends":[]`,
    `,"is_untaxed":false`,
    `,"billing":` + json.encode(Billing {}),
  ]
  var text = stored
  for field in newer { text = text.replace(field, "") }
  text
}

test "an older quote opens with all its lines and costs, from storage or a file, and says what came off" {
  is_file = each(false, true)
  tab = if is_file { open_studio() } else { opened_with(shop_pro) }
  if is_file { open_copy(tab, shop_pro.bytes) } else { show_costs(tab) }

  expect mends(tab) == ["Shop Pro was unticked."]
  expect tab.count(css(".lines .row-link")) == 15
  expect table_row(tab, "Shop Pro") == "Extra | Extra | Extra | $6,000 | $3,500 | 42%"
  tab.click("Client view")
  expect mends(tab) == ["Shop Pro was unticked."]
  expect ticked(tab) == ["Rush delivery"] and total(tab) == "$12,000"

  // Only its ticks have changed, and an older version of the page could still read it.
  tab.click("Got it")
  (ticks_before, ticks_now) = (`"picked":[14,12]`, `"picked":[12],"brought":[]`)
  expect without_newer_fields(tab.stored(:local, "project") else "")
    == shop_pro.trim().replace(ticks_before, ticks_now)
}

test "the notice names the lines that became extras, and stays until it's dismissed" {
  extra = `{"fixed":6000.00},"roles":{"basic":"extra"`
  tab = opened_with(shop_pro.replace(extra, extra.replace("extra", "included")))
  tab.click("Packaging")
  tab.reload()
  expect mends(tab)
    == ["Shop Pro was included in Basic, and became an extra there.", "Shop Pro was unticked."]
  expect tab.texts(css(".level-price")) == ["$5,940", "$10,560", "$17,820"]

  tab.click("Got it")
  tab.reload()
  expect tab.count(css(".mends")) == 0
}

test "an older quote that keeps the rules opens with no notice" {
  tab = opened_with(shop_pro.replace("[14,12]", "[14,4,8]"))
  expect total(tab) == "$22,000" and tab.count(css(".mends")) == 0
}
