// A table of bars, for the board and for a shop's own rack.
import fields
import extra/data_table { Column, DataTable, Query }
import ../../share/cutting { Stock }
import ../../share/direction { isolated }
import ../../share/sizes { Millimeters, mm }
import ../../src/bars { Availability, Listing }
import ../../src/marks { Mark }
import ./steel_text { kg }
import ./table_search { BarSearch }
import ./waiting_mark { WaitingMark }

pub table availability_name(availability: Availability) -> Str {
  :on_board   => "On the board"
  :unattended => "No storekeeper"
  :held_back  => "Off the board"
  :used_up    => "Used up"
  :retired    => "Retired"
}

pub data BarRow {
  number: Int,
  name: Text,
  grade: Text,
  diameter: Millimeters,
  length: Millimeters,
  weight: F64,
  shop: Text,
  town: Text,
  place: Text,
  status: Text,
  found_by: Text,
}

pub BarRow is fields.Fields

fn diameter_text(diameter: Millimeters) -> Text { "Ø{mm(diameter)}" }

fn to_row(listing: Listing, for_bar: BarSearch?, has_units: Bool) -> BarRow {
  Stock { diameter, length, .. } = listing.stock
  BarRow {
    number: listing.number,
    name: "Bar {listing.number}",
    grade: listing.stock.grade.label,
    diameter,
    length,
    weight: listing.stock.kilograms(),
    shop: listing.shop.name,
    town: listing.shop.town,
    place: listing.place,
    status: availability_name(listing.availability),
    found_by: if has_units {
      "{diameter_text(diameter)} {mm(length)}"
    } else {
      for_bar?.text else ""
    },
  }
}

pub view BarTable(
  listings: [Listing],
  marks: Map<Int, Mark>,
  more_columns: [Column],
  label: Str,
  empty: Str,
) {
  var query = Query {}
  live for_bar = table_search.for_bar(@query.search)
  live has_units = table_search.has_units(@query.search)
  live kept = listings.filter(it => table_search.keeps(@for_bar, it.number))
  live columns = [
    data_table.column("name", "Bar", also_shows: ["found_by"]),
    data_table.column("grade", "Grade", filter: true),
    data_table.column("diameter", "Diameter"),
    data_table.column("length", "Length"),
    data_table.column("weight", "Weight", searchable: false),
  ] + more_columns
  live table = data_table.table(
    @kept.map(it => to_row(it, @for_bar, @has_units)),
    row => row.name,
    @columns,
    @query,
    default_sort: "grade,diameter",
    on.query: @query = value,
  )

  <DataTable table={@table} label={label} empty={empty}>
    view cell(row, field) {
      match field {
        "name" => {
          <a class="row-link" href="/bars/{row.number}">{row.name}</a>
          <WaitingMark mark={marks.get(row.number)}/>
        }
        "diameter" => "{diameter_text(row.diameter)}"
        "length" => "{mm(row.length)}"
        "weight" => "{kg(row.weight)}"
        else => "{isolated(@table.cell_text(row, field))}"
      }
    }
  </DataTable>
}
