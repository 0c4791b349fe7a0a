// Whether a bar, as it is now, can meet a request.
import ../share/cutting { Split }
import ../share/sizes { SawWidth, mm }
import ./bar_rows { Bar }
import ./request_rows { Ask }

pub type Outlook = fits(Split) | blocked(reason: Text)

pub fn of(ask: Ask, bar: Bar, saw_width: SawWidth) -> Outlook {
  // The rules would all hold if every request were blocked, so this says exactly when one isn't.
  claim (result is :fits(_))
    == (not bar.is_held_back
      and not bar.is_retired
      and bar.grade == ask.grade
      and bar.diameter == ask.diameter
      and bar.length >= ask.length)

  // Both shops are shown this split before anyone agrees to it.
  claim if result is :fits(parts) {
    if ask.length + saw_width <= bar.length {
      parts.piece == ask.length
        and parts.sawn_away == saw_width
        and parts.remainder == bar.length - ask.length - saw_width
    } else {
      parts.piece == bar.length and parts.sawn_away == 0 and parts.remainder == 0
    }
  }

  if bar.is_retired { return :blocked(bar_rows.retired_notice) }
  if bar.length == 0 { return :blocked("This bar has been used up.") }
  if bar.is_held_back { return :blocked("This bar has been taken off the board.") }
  if bar.grade != ask.grade or bar.diameter != ask.diameter {
    return :blocked("This bar turned out to be {bar.grade.label} Ø{mm(bar.diameter)}.")
  }

  split = cutting.split(bar.length, ask.length, saw_width)
    else return :blocked("Only {mm(bar.length)} of this bar is left.")
  :fits(split)
}
