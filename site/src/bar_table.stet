// A table of bars, for the board and for a shop's own rack.
import fields
import extra/data_table { Column, DataTable }
import ../../share/sizes { Millimeters, mm }
import ../../src/bars { Availability, Listing }
import ../../src/marks { Mark }
import ./steel_text { kg }
import ./waiting_mark { WaitingMark }

pub table availability_name(availability: Availability) -> Str {
  :on_board   => "On the board"
  :unattended => "No storekeeper"
  :held_back  => "Off the board"
  :used_up    => "Used up"
  :retired    => "Retired"
}

pub data BarRow {
  number: Int,
  name: Text,
  grade: Text,
  diameter: Millimeters,
  length: Millimeters,
  weight: F64,
  shop: Text,
  town: Text,
  place: Text,
  status: Text,
}

pub BarRow is fields.Fields

fn to_row(listing: Listing) -> BarRow {
  BarRow {
    number: listing.number,
    name: "Bar {listing.number}",
    grade: listing.stock.grade.label,
    diameter: listing.stock.diameter,
    length: listing.stock.length,
    weight: listing.stock.kilograms(),
    shop: listing.shop.name,
    town: listing.shop.town,
    place: listing.place,
    status: availability_name(listing.availability),
  }
}

pub view BarTable(
  listings: [Listing],
  marks: Map<Int, Mark>,
  more_columns: [Column],
  label: Str,
  empty: Str,
) {
  live columns = [
    data_table.column("name", "Bar"),
    data_table.column("grade", "Grade", filter: true),
    data_table.column("diameter", "Diameter"),
    data_table.column("length", "Length"),
    data_table.column("weight", "Weight", searchable: false),
  ] + more_columns
  live table = data_table.table(
    listings.map(to_row),
    row => row.name,
    @columns,
    default_sort: "grade,diameter",
  )

  <DataTable table={@table} label={label} empty={empty}>
    view cell(row, field) {
      match field {
        "name" => {
          <a class="row-link" href="/bars/{row.number}">{row.name}</a>
          <WaitingMark mark={marks.get(row.number)}/>
        }
        "diameter" => "Ø{mm(row.diameter)}"
        "length" => "{mm(row.length)}"
        "weight" => "{kg(row.weight)}"
        else => "{@table.cell_text(row, field)}"
      }
    }
  </DataTable>
}
