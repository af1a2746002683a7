import random
import test_tabs { BrowserTab, css, open_tab, role }
import ./helpers { click_and_accept, open_studio, opened_with, show_costs, ticked, total }

with test_tabs

test "a tick and all that it brought are undone as one step" {
  tab = open_tab("/")
  tab.click("Standard")
  expect tab.is_disabled("Undo")
  tab.click("Stock images")
  click_and_accept(tab, "Online shop")
  tab.click("Undo")
  expect ticked(tab) == ["Stock images"]
  tab.click("Redo")
  expect total(tab) == "$19,580"
  tab.press("ctrl+z")
  expect total(tab) == "$11,055"
}

test "the studio's edit can be undone only from the studio's view" {
  tab = open_studio()
  tab.click("Edit Project management")
  tab.click("Delete line")
  tab.click("Client view")
  tab.press("ctrl+z")
  expect tab.is_disabled("Undo") and total(tab) == "$9,600"
  show_costs(tab)
  tab.click("Undo")
  tab.click("Client view")
  expect total(tab) == "$10,560"
}

test "the client can't undo past their own steps, or redo the studio's" {
  tab = open_studio()
  for name in ["Project management", "Discovery workshop"] {
    tab.click("Edit {name}")
    tab.click("Delete line")
  }

  tab.click("Undo")
  tab.click("Client view")
  expect tab.is_disabled("Redo")
  tab.click("Packaging")
  tab.click("Undo")
  expect tab.is_disabled("Undo") and total(tab) == "$9,600"
}

test "undo doesn't erase another tab's change" {
  (first, second) = (open_tab("/"), open_tab("/"))
  first.click("Packaging")
  second.click("Launch film")
  expect first.is_disabled("Undo") and not second.is_disabled("Undo")
}

fn is_warning(tab: BrowserTab) -> Bool {
  tab.texts(role(:alert)).any(text => text.starts_with("The saved quote couldn't be read"))
}

test "damaged storage is reported, and not passed off as the studio's quote" {
  tab = opened_with("damaged")
  expect tab.is_visible("The saved quote couldn't be read, so this is the sample.")
}

test "an unreadable quote is kept through changes and reloads, until the studio discards it" {
  tab = opened_with("garbage")
  tab.click("Packaging")
  tab.reload()
  expect is_warning(tab) and not tab.is_visible("Download") and not tab.is_visible("Discard")

  show_costs(tab)
  tab.click("Download")
  expect tab.downloads().map(file => file.text()) == ["garbage"]
  for step in ["Discard", "Cancel"] { tab.click(step) }
  expect is_warning(tab)
  for step in ["Discard", "Discard for good"] { tab.click(step) }
  expect not is_warning(tab)
  tab.reload()
  expect not is_warning(tab) and ticked(tab) == ["Packaging"]
}

fn listed_sizes(tab: BrowserTab) -> List<Int> {
  tab.texts(css(".unread li small")).map(text => text.cut(' ').0.to_int() else -1).sorted()
}

// Chromium drops a tab's downloads beyond ten a second, so a test can't ask for more than that.
fn downloaded(tab: BrowserTab, row: Int) -> Text {
  earlier = tab.downloads().size
  tab.click(css(".unread li:nth-child({row + 1}) button", text: "Download"))
  tab.downloads()[earlier].text()
}

test "whatever happens in two tabs, each unreadable text is kept and warned of until it's discarded" {
  // This is slow, since each run takes 16 steps in two tabs of Chromium.
  set_time_limit(240s)
  var rng = random.new(u32(each(0..4))), kept = List<Text>()
  (studio, client) = (open_studio(), open_tab("/"))
  odd_texts: List<Text> = ["", " \{\"heading\":\r\n", "Café ☕\n", "null"]
  for step in 0..16 {
    action = rng.below(7)
    is_readable = not kept.has(client.stored(:local, "project") else "nothing")
    match action {
      0..=2 if is_readable => {
        text = odd_texts.first_where(it => not kept.has(it)) else "garbage".repeat(step)
        client.store(:local, "project", text, is_heard: action != 0)
        kept.push(text)
        if action == 0 { client.click("Launch film") }
      }
      3 => client.reload()
      4 if client.is_enabled("Undo") => client.click("Undo")
      5 if not kept.is_empty() => {
        at = rng.below(kept.size)
        gone = downloaded(studio, at)
        expect kept.has(gone)
        studio.click(css(".unread li:nth-child({at + 1}) button", text: "Discard"))
        studio.click("Discard for good")
        kept.retain(text => text != gone)
      }
      else => client.click("Packaging")
    }

    expect [studio, client].all(tab => is_warning(tab) == not kept.is_empty())
    expect listed_sizes(studio) == kept.map(text => Int(text.char_count())).sorted()
  }

  expect List.filled_by(kept.size, at => downloaded(studio, at)).sorted() == kept.sorted()
}

test "many unreadable texts are all kept, even if storage is full for a while" {
  // This is slow, since it stores 12 texts, and saves twice over each, with a tab of Chromium
  // watching.
  set_time_limit(120s)
  (studio, client) = (open_studio(), open_tab("/"))
  texts = List.filled_by(12, at => "x".repeat(at))
  for text in texts {
    client.store(:local, "project", text)
    for is_full in [true, false] {
      client.set_storage_full(is_full)
      client.click("Packaging")
    }
  }

  expect listed_sizes(studio) == List.filled_by(12, at => Int(at))
}

test "discarding an unreadable text spares the quote that another tab has saved in its place" {
  (studio, client) = (open_studio(), open_tab("/"))
  client.store(:local, "project", "garbage")
  studio.click("Discard")
  is_saved = each(true, false)
  if is_saved { client.click("Packaging") }
  studio.click("Discard for good")
  client.reload()
  expect not is_warning(client) and client.is_checked("Packaging") == is_saved
}

test "the question about discarding goes when the studio's view does" {
  tab = open_studio()
  tab.store(:local, "project", "garbage")
  tab.click("Discard")
  tab.fire_event("Discard for good", "pagehide")
  expect is_warning(tab) and not tab.is_visible("Discard for good")
}
