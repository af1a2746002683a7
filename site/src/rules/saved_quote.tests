import ./helpers { make_line, quote_of }

fn text_of(quote: Quote) -> Text { json.encode(SavedQuote.of(quote)) }

fn can_read(text: Str) -> Bool { json.try_decode<SavedQuote>(text) is not none }

test "saved text that breaks a rule isn't read as a quote" {
  lines = [make_line(3, requires: [4]), make_line(4), make_line(5, excludes: [4])]
  text = text_of(quote_of(lines, picked: [3, 4]))
  expect can_read(text)
  expect not can_read(text.replace(`"picked":[3,4]`, `"picked":[3]`))
  expect not can_read(text.replace(`"picked":[3,4]`, `"picked":[4,5]`))
}

test "nor is one with an upgrade that doesn't replace all that its plain version does" {
  (original, better) = (make_line(1), make_line(2, role: :absent, replaces: [1]))
  text = text_of(quote_of([original, better, make_line(3, role: :included, replaces: [2, 1])]))
  expect can_read(text)
  expect not can_read(text.replace(`"replaces":[2,1]`, `"replaces":[2]`))
}
