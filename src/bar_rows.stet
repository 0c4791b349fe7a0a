// What's saved about a leftover bar.
import server/store
import ../share/cutting { Stock }
import ../share/grades { Grade }
import ../share/sizes { Diameter, Length, Stretch }

pub type Place = Text where it.char_count() <= 40, "Keep this to 40 characters."
pub type Note = Text where it.char_count() <= 300, "Keep this to 300 characters."

// The metal that one agreed request was given. Nothing is sawn away if that was the whole bar.
pub data Cut { request_id: Text, piece: Length, sawn_away: Stretch, at: Moment }

pub data Bar {
  shop_id: Text,
  grade: Grade,
  diameter: Diameter,
  length: Stretch,  // what's left to give
  uncut_length: Length,
  cuts: List<Cut> = [],
  place: Place,
  note: Note,
  listed_at: Moment,
  is_held_back: Bool = false,
  is_retired: Bool = false,  // as wrongly described
} where length.units + cuts.sum(cut => cut.piece.units + cut.sawn_away.units) <= uncut_length.units

pub const retired_notice = "This bar was wrongly described, and has been retired."

pub fn Bar.stock(self) -> Stock {
  Stock { grade: @grade, diameter: @diameter, length: @length }
}

pub type Availability = on_board | unattended | held_back | used_up | retired

pub fn Bar.availability(self, is_shop_attended: Bool) -> Availability {
  if @is_retired { return :retired }
  if @length == 0 { return :used_up }
  if @is_held_back { :held_back } else if is_shop_attended { :on_board } else { :unattended }
}

// Whether its own shop offers it. It's on the board if that shop is also attended.
pub fn Bar.is_offered(self) -> Bool { @length > 0 and not @is_held_back and not @is_retired }

// `offered` is by the grade's name. An index can't tell whether a shop is attended, so access.stet
// does.
pub data BarIndexes { shop: store.Index<Text>, offered: store.Index<Text> }

pub BarIndexes is store.Indexes<Int, Bar> {
  fn add_keys(edit self, _number: Int, bar: Bar) {
    @shop.add(bar.shop_id)
    if bar.is_offered() { @offered.add(bar.grade.name) }
  }
}
