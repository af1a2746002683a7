import random
import test_tabs { css, open_tab, role }
import ../helpers {
  add_line, click_and_accept, click_without_preview, edit_line, load, names_of, open_studio,
  open_with_two_shoots, pick_line, reasons, set_billing, table_row, ticked, toggle_tax, total,
}
import ../rules/fixtures { drawn_quote }
import ../rules/model

with test_tabs

test "a new line reaches the client with its price and its rule" {
  tab = open_studio()
  entries: List<(Text, Text)> = [("Private cost (USD)", "600"), ("In Basic", "Not offered")]
  add_line(tab, "Signage", "900.50", entries: entries, requires: ["Packaging"])
  expect table_row(tab, "Signage") == "Not offered | Extra | Extra | $900.50 | $600 | 33%"

  tab.click("Client view")
  click_and_accept(tab, "Signage")
  expect ticked(tab) == ["Packaging", "Signage"] and total(tab) == "$13,970.55"
}

test "a line that's marked as not taxed stays so, until that's unticked" {
  (studio, client) = (open_studio(), open_tab("/"))
  set_billing(studio, [("Tax name", "VAT"), ("Tax rate (%)", "20")])
  expect total(client) == "$12,672"
  toggle_tax(studio, "Project management")
  expect total(client) == "$12,480"
  toggle_tax(studio, "Project management")
  expect total(client) == "$12,672"
}

test "an edit that would break a level is refused, and stays in the form" {
  tab = open_studio()
  edit_line(tab, "Online shop", entries: [("In Basic", "Included")])
  expect reasons(tab)
    == ["Basic would include Online shop without Multi-page site, which it requires."]

  tab.press("escape")
  tab.click("Keep editing")
  expect tab.value("In Basic") == "included"
  tab.press("escape")
  tab.click("Discard")
  expect table_row(tab, "Online shop") == "Extra | Extra | Extra | $3,800 | $2,300 | 39%"
}

test "a client's ticks during an edit are kept, unless the edit rules them out" {
  (studio, client) = (open_studio(), open_tab("/"))
  studio.click("Edit Packaging")
  pick_line(studio, "Excludes", "Launch film")
  for extra in ["Stock images", "Launch film", "Packaging"] { client.click(extra) }
  studio.click("Save line")
  expect studio.is_visible("That took Launch film off the client's quote.")
  expect ticked(client) == ["Stock images", "Packaging"]
}

test "deleting a line reprices the levels" {
  tab = open_studio()
  tab.click("Edit Project management")
  expect tab.value("Price (%)") == "10.00"
  tab.click("Delete line")
  expect tab.texts(css(".margin .price")) == ["$5,400", "$9,600", "$16,200", "$9,600"]
}

test "the studio is told when deleting a line takes it off the client's quote" {
  (studio, client) = (open_studio(), open_tab("/"))
  for extra in ["Launch film", "Packaging"] { client.click(extra) }
  studio.click("Edit Packaging")
  studio.click("Delete line")
  expect studio.is_visible("That took Packaging off the client's quote.")
  expect ticked(client) == ["Launch film"]
}

test "a new upgrade of an upgrade takes the original's place too" {
  tab = open_studio()
  add_line(tab, "Web app", "9000", replaces: ["Multi-page site"])
  tab.click("Client view")
  click_and_accept(tab, "Web app")
  expect tab.texts(css(".level del")) == ["One-page site"] and total(tab) == "$18,480"
}

test "an upgrade follows edits to its plain version, and its form keeps only what was entered" {
  tab = open_studio()
  add_line(tab, "Shop Pro", "6000", replaces: ["Online shop"])
  expect tab.count(css(".map g[aria-label*='Shop Pro']")) == 1
  edit_line(tab, "Shop Pro", entries: [("In Basic", "Included")])
  expect reasons(tab)
    == ["Basic would include Shop Pro without Multi-page site, which it requires."]

  for step in ["Cancel", "Edit Online shop", "Remove: Photography", "Save line", "Edit Shop Pro"] {
    tab.click(step)
  }

  expect tab.texts(css(".picker")).map(text => text.contains("×")) == [false, true, false]

  for step in ["Cancel", "Client view"] { tab.click(step) }
  click_and_accept(tab, "Shop Pro")
  expect ticked(tab) == ["Multi-page site", "Shop Pro"] and total(tab) == "$20,240"
}

test "a level can't include two upgrades of one line" {
  tab = open_with_two_shoots()
  for name in ["Studio shoot", "Location shoot"] {
    edit_line(tab, name, entries: [("In Full", "Included")])
  }

  expect reasons(tab)
    == ["Full would include both Studio shoot and Location shoot, which can't go together."]
  tab.click("Cancel")
  expect tab.texts(css(".dead-end")).last()
    == "Location shoot can't be picked in Full. Can't go with Studio shoot, which Full includes."
}

test "a rule that's typed but not picked from the list holds up the save" {
  tab = open_studio()
  tab.click("Edit Launch film")
  tab.type(role(:field, "Requires"), "Photography")
  tab.press("tab")
  tab.click("Save line")
  expect tab.is_visible("Edit line")
  expect reasons(tab) == ["“Photography” isn't a rule yet. Pick a line from its list, or clear it."]

  pick_line(tab, "Requires", "Photography")
  tab.click("Save line")
  expect tab.count(css("g[aria-label='Launch film requires Photography']")) == 1
}

test "deleting a line that another requires asks first, and a no changes nothing" {
  tab = open_studio()
  tab.click("Edit Multi-page site")
  tab.click("Delete line")
  expect tab.is_visible("Delete Multi-page site?")
  expect tab.is_visible("Online shop requires it. The rules that name it will go too.")
  tab.click("Keep it")
  expect tab.stored(:local, "project") is none and tab.is_visible("Edit line")

  for step in ["Delete line", "Delete", "Edit Launch film", "Delete line"] { tab.click(step) }
  expect table_row(tab, "Multi-page site") is none and table_row(tab, "Launch film") is none
}

test "deleting a plain version frees its upgrade from its requirements and exclusions" {
  tab = open_studio()
  add_line(tab, "Shop pro", "6000", replaces: ["Online shop"])
  for step in ["Edit Online shop", "Delete line", "Delete", "Client view"] { tab.click(step) }
  for extra in ["Rush delivery", "Shop pro"] { click_without_preview(tab, extra) }
  expect ticked(tab) == ["Rush delivery", "Shop pro"] and total(tab) == "$19,500"
}

test "in any offer, a deletion asks just when another line would lose a rule by it, and names each" {
  var rng = random.new(u32(each(0..4)))
  (tab, quote) = (open_studio(), drawn_quote(edit rng))
  lines = quote.offer.lines
  for line in lines {
    load(tab, quote)
    stored = tab.stored(:local, "project")
    tab.click("Edit {line.name}")
    tab.click("Delete line")

    others = lines.filter(other => other != line)
    freed = others.filter(
      other => model.required_by(lines, other).has(line.id)
        or model.versions(lines, other).has(line)
    )
    expect tab.is_visible("Delete {line.name}?") == not freed.is_empty()
    if not freed.is_empty() {
      question = tab.texts(css("dialog:not(.editor) p")).join(" ")
      expect names_of(others).filter(name => question.contains(name)) == names_of(freed)
      tab.click("Keep it")
      expect tab.stored(:local, "project") == stored
    }

    if tab.is_visible("Edit line") { tab.press("escape") }
  }
}
