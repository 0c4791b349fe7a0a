// A table of bars, for the board and for a shop's own rack.
import fields
import extra/data_table { Column, DataTable }
import ../../share/cutting { Stock }
import ../../share/direction { isolated }
import ../../share/sizes { Millimeters, mm }
import ../../src/bars { Availability, Listing }
import ../../src/marks { Mark }
import ./steel_text { kg }
import ./table_search { bar_search }
import ./waiting_mark { WaitingMark }

pub table availability_name(availability: Availability) -> Str {
  :on_board   => "On the board"
  :unattended => "No storekeeper"
  :held_back  => "Off the board"
  :used_up    => "Used up"
  :retired    => "Retired"
}

pub data BarRow {
  number: Int,
  name: Text,
  grade: Text,
  diameter: Millimeters,
  length: Millimeters,
  weight: F64,
  shop: Text,
  town: Text,
  place: Text,
  status: Text,

  // These two are searched, but never drawn.
  echo: Text,  // table_search.stet explains this.
  written_sizes: Text,
}

pub BarRow is fields.Fields

fn diameter_text(diameter: Millimeters) -> Text { "Ø{mm(diameter)}" }

// The table sees a diameter and a length as bare numbers, so `written_sizes` has them with their
// units. That's only in a search for a size, or "shelf M" would find every row by its "mm".
fn to_row(listing: Listing, echo: Str, is_for_size: Bool) -> BarRow {
  Stock { diameter, length, .. } = listing.stock
  BarRow {
    number: listing.number,
    name: "Bar {listing.number}",
    grade: listing.stock.grade.label,
    diameter,
    length,
    weight: listing.stock.kilograms(),
    shop: listing.shop.name,
    town: listing.shop.town,
    place: listing.place,
    status: availability_name(listing.availability),
    echo,
    written_sizes: if is_for_size { "{diameter_text(diameter)} {mm(length)}" } else { "" },
  }
}

pub view BarTable(
  listings: [Listing],
  marks: Map<Int, Mark>,
  more_columns: [Column],
  label: Str,
  empty: Str,
) {
  live search = bar_search()
  live columns = [
    data_table.column("name", "Bar", also_shows: ["echo", "written_sizes"]),
    data_table.column("grade", "Grade", filter: true),
    data_table.column("diameter", "Diameter"),
    data_table.column("length", "Length"),
    data_table.column("weight", "Weight", searchable: false),
  ] + more_columns
  live table = data_table.table(
    @search.rows(listings, it => it.number, (it, echo) => to_row(it, echo, @search.is_for_size)),
    row => row.name,
    @columns,
    @search.query,
    default_sort: "grade,diameter",
    on.query: @search.set_query(value),
  )

  <DataTable table={@table} label={label} empty={empty}>
    view cell(row, field) {
      match field {
        "name" => {
          <a class="row-link" href="/bars/{row.number}">{row.name}</a>
          <WaitingMark mark={marks.get(row.number)}/>
        }
        "diameter" => "{diameter_text(row.diameter)}"
        "length" => "{mm(row.length)}"
        "weight" => "{kg(row.weight)}"
        else => "{isolated(@table.cell_text(row, field))}"
      }
    }
  </DataTable>
}
