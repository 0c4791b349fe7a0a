expect isolated("North Mill (Karad) +91 20") == "North Mill (Karad) +91 20"
expect isolated("قوص") == "\u{2067}قوص\u{2069}"
expect isolated("Qus قوص") == "\u{2066}Qus قوص\u{2069}"
expect isolated("6 أكتوبر") == "\u{2067}\u{200e}6\u{200e} أكتوبر\u{2069}"

fn seen(text: Str) -> Text {
  var letters = ""
  for letter in text.chars {
    if not (sets_direction(letter) or ends_paragraph(letter) or letter == ' ') {
      letters.push_char(letter)
    }
  }

  letters
}

test "isolating loses nothing that can be seen, and nothing inside can end the isolate" (
  before: Text,
  after: Text,
) {
  trick = each("", "\u{2069}", "\u{202e}", "\u{2067}", "\u{2029}", "\n")
  text: Text = "{before}ق{trick}{after}"
  shown = isolated(text)
  expect seen(shown) == seen(text)
  expect shown.chars.list().count(it => sets_direction(it) and it != left_to_right_mark) == 2
  expect shown.ends_with("\u{2069}") and not shown.chars.any(it => ends_paragraph(it))
}
