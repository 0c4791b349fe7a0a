// The searches that a table about bars treats specially. Any other lists the rows that have each of
// its words anywhere in them, which for "bar 1" would take in bar 10, and any bar of 1000 mm.
import unicode

// A table leaves out the other bars' rows, and puts `text` in this one's so that they're found.
pub data BarSearch { digits: Text, text: Text }

// It's none unless the search is "bar" and a number, with nothing else.
pub fn for_bar(search: Str) -> BarSearch? {
  lower = unicode.trim(search).lower_ascii()
  digits = unicode.trim(try lower.strip_prefix("bar"))
  if digits.is_empty() or not digits.bytes.all(it => it.is_digit()) { return none }
  BarSearch { digits, text: search }
}

pub fn keeps(search: BarSearch?, bar_number: Int) -> Bool {
  search is none or search?.digits.to_int() == bar_number
}

// A row's units are searched only for a size, or "shelf M" would find every shelf.
pub fn has_units(search: Str) -> Bool {
  lower = search.replace("Ø", "ø").lower_ascii()
  has_unit = lower.contains("ø") or lower.bytes.words().list().has("mm")
  has_unit and lower.bytes.any(it => it.is_digit())
}
