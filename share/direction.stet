// Showing what people wrote. Text that runs right to left would otherwise take the numbers beside
// it along, so that "096 284 1530" is drawn as "1530 284 096". Some places, such as a question or a
// refusal, take only plain text, so this uses Unicode's invisible marks and not a <bdi>.

const start_left_to_right: Char = '\u{2066}'
const start_right_to_left: Char = '\u{2067}'
const end_isolate: Char = '\u{2069}'
const left_to_right_mark: Char = '\u{200e}'

// Gives text that leaves what's around it in order, and has each of its own numbers as it was
// entered. Text that can't turn anything around is given as it is.
pub fn isolated(text: Str) -> Text {
  if not text.chars.any(it => is_right_to_left(it) or sets_direction(it)) { return text }
  first_letter = text.chars.first_where(it => is_letter(it))
  runs_leftward = first_letter is some(letter) and is_right_to_left(letter)

  var shown = "", was_in_number = false
  shown.push_char(if runs_leftward { start_right_to_left } else { start_left_to_right })
  for letter in text.chars {
    // Either kind could end the isolate early.
    if sets_direction(letter) { continue }
    if is_in_number(letter) != was_in_number { shown.push_char(left_to_right_mark) }
    was_in_number = is_in_number(letter)
    shown.push_char(if ends_paragraph(letter) { ' ' } else { letter })
  }

  shown.push_char(end_isolate)
  shown
}

// Unicode keeps these blocks for Arabic, Hebrew and the like. They have Arabic's digits too.
fn is_right_to_left(letter: Char) -> Bool {
  letter is '\u{590}'..='\u{8ff}' | '\u{fb1d}'..='\u{fdff}' | '\u{fe70}'..='\u{fefc}'
    | '\u{10800}'..='\u{10fff}' | '\u{1e800}'..='\u{1efff}'
}

fn sets_direction(letter: Char) -> Bool {
  letter is '\u{61c}' | '\u{200e}' | '\u{200f}' | '\u{202a}'..='\u{202e}' | '\u{2066}'..='\u{2069}'
}

fn ends_paragraph(letter: Char) -> Bool {
  letter is '\n' | '\r' | '\u{1c}'..='\u{1e}' | '\u{85}' | '\u{2029}'
}

fn is_in_number(letter: Char) -> Bool {
  letter is '0'..='9' | '\u{660}'..='\u{669}' | '\u{6f0}'..='\u{6f9}' | '+' | '('
}

// This is near enough to choose a direction by.
fn is_letter(letter: Char) -> Bool {
  if is_in_number(letter) or sets_direction(letter) { return false }
  letter is 'a'..='z' | 'A'..='Z' or letter >= 'À'
}
