// The search of a table whose rows are each about a bar.
//
// A data table lists the rows that have each of its search's words, and can't be given another
// test. For "bar 1" that would take in bar 10 and any bar of 1000 mm, and could miss bar 1. So we
// leave out the other bars' rows ourselves. To keep the table from then dropping the right ones,
// each has an "echo" of the search, in a field that's searched but never drawn. List that field in
// a column's `also_shows`.
import unicode
import extra/data_table { Query }

// Keeps a table's query. Give the table `query` and `rows`, and pass each new query to `set_query`.
pub helper bar_search() {
  pub var query = Query {}

  // These don't change as other words are typed, so the rows aren't made again for each letter.
  live for_bar = bar_named_by(@query.search)
  pub live is_for_size = names_a_size(@query.search)

  pub fn set_query(next: Query) { @query = next }

  // `to_row` is given each item that's kept, and its echo.
  pub fn rows<Item, Row: Owned>(
    items: [Item],
    bar_number: fn(Item) -> Int,
    to_row: fn(Item, Str) -> Row,
  ) -> List<Row> {
    wanted = @for_bar else return items.map(it => to_row(it, ""))
    items.filter_map(it => {
      if wanted.number == bar_number(it) { some(to_row(it, wanted.search)) } else { none }
    })
  }
}

// `number` is none if it's too large for any bar to have.
data NamedBar { number: Int?, search: Text }

// It's none unless the search is "bar" and a number, with nothing else.
fn bar_named_by(search: Str) -> NamedBar? {
  lower = unicode.trim(search).lower_ascii()
  digits = unicode.trim(try lower.strip_prefix("bar"))
  if digits.is_empty() or not digits.bytes.all(it => it.is_digit()) { return none }
  NamedBar { number: digits.to_int(), search }
}

// Whether it has a figure and a unit, as "Ø80" and "800 mm" do.
fn names_a_size(search: Str) -> Bool {
  lower = search.replace("Ø", "ø").lower_ascii()
  has_unit = lower.contains("ø") or lower.bytes.words().list().has("mm")
  has_unit and lower.bytes.any(it => it.is_digit())
}
