// Reads the mail that a scene's server has sent.
import server/scenarios { Checkpoint }

// Who has been mailed since then, once for each mail. It has to be one of these people.
pub fn mailed(since: Checkpoint) -> List<Text> {
  var names = List<Text>()
  for name in ["eve", "kay", "kit", "mia", "ned", "sam", "sid", "sue"] {
    for _ in since.outgoing_calls("MAIL {name}@example.com") { names.push(name) }
  }

  expect names.size == since.outgoing_calls("MAIL").size
  names
}

pub fn first_lines_to(name: Str, since: Checkpoint) -> List<Text> {
  since.outgoing_calls("MAIL {name}@example.com").map(call => Text(call.body.lines()[0]))
}

// The first line of the warning about a collected piece. It isn't taken from warning_mail.stet, or
// a slip there would change the tests too.
pub fn warning_about(bar_number: Int) -> Text {
  "Check the piece of bar {bar_number} that you collected, as the bar was wrongly described."
}
