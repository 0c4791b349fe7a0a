// The steps that set or copy a bar's length. They're apart from the exports that take them, since a
// release doesn't let claims prove a guard in a file that has exports.
import ../share/sizes { Stretch }
import ./bar_rows { Bar, Cut }
import ./bars { BarDetails }

// So the `where` on `Bar` is proved here, and doesn't wait to be caught at run time.
must only panic explicitly

pub fn listed(shop_id: Str, details: BarDetails, now: Moment) -> Bar {
  BarDetails { grade, diameter, length, place, note } = details
  Bar { shop_id, grade, diameter, length, uncut_length: length, place, note, listed_at: now }
}

pub fn details_of(bar: Bar) -> BarDetails {
  proved require bar.length > 0

  Bar { grade, diameter, length, place, note, .. } = bar
  BarDetails { grade, diameter, length, place, note }
}

pub fn corrected(bar: Bar, details: BarDetails) -> Bar {
  proved require bar.cuts.is_empty() or details.length <= bar.length

  BarDetails { grade, diameter, length, place, note } = details
  uncut_length = if bar.cuts.is_empty() { length } else { bar.uncut_length }
  Bar { ..bar, grade, diameter, length, uncut_length, place, note }
}

pub fn with_cut(bar: Bar, cut: Cut, remainder: Stretch) -> Bar {
  proved require cut.piece + cut.sawn_away + remainder <= bar.length

  Bar { ..bar, length: remainder, cuts: bar.cuts + [cut] }
}
