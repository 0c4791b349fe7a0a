// The arithmetic of sawing a piece off a bar, and turning it down to a shaft. The server decides by
// these functions, and the page uses them to show what would happen.
import ./grades { Grade }
import ./sizes { Allowance, Diameter, Length, Millimeters, SawWidth, Stretch }

// A bar as it is now.
pub data Stock { grade: Grade, diameter: Diameter, length: Stretch }

// A finished shaft, and the extra metal that making it takes.
pub data Shaft {
  grade: Grade,
  diameter: Diameter,
  length: Length,
  turning_allowance: Allowance,
  cutting_allowance: Allowance,
}

pub fn Shaft.rough_diameter(self) -> Millimeters { @diameter + @turning_allowance }
pub fn Shaft.rough_length(self) -> Millimeters { @length + @cutting_allowance }

// What a bar's length is split into.
pub data Split { piece: Length, sawn_away: Stretch, remainder: Stretch }

// Returns none if the bar is too short. If it's long enough but has no room for the blade too,
// nothing is sawn, and the piece is the whole bar.
pub fn split(length: Stretch, wanted: Length, saw_width: SawWidth) -> Split? {
  claim (result is none) == (wanted > length)
  claim if result is some(parts) and wanted + saw_width <= length {
    parts.piece == wanted and parts.sawn_away == saw_width
  }

  // No metal appears or vanishes, nobody gets a short piece, and no remainder forgets the saw.
  claim if result is some(parts) {
    parts.piece + parts.sawn_away + parts.remainder == length
      and parts.piece >= wanted
      and (parts.sawn_away == saw_width or parts.piece == length)
  }

  if wanted > length { return none }
  if wanted + saw_width > length { return Split { piece: length, sawn_away: 0, remainder: 0 } }
  Split { piece: wanted, sawn_away: saw_width, remainder: length - wanted - saw_width }
}

pub type Shortfall = wrong_grade | too_thin | too_short

// Returns why the shaft can't be made from this bar, or none if it can.
pub fn shortfall(stock: Stock, shaft: Shaft) -> Shortfall? {
  claim (result is none)
    == (stock.grade == shaft.grade
      and stock.diameter >= shaft.diameter + shaft.turning_allowance
      and stock.length >= shaft.length + shaft.cutting_allowance)

  if stock.grade != shaft.grade { return :wrong_grade }
  if stock.diameter < shaft.rough_diameter() { return :too_thin }
  if stock.length < shaft.rough_length() { return :too_short }
  none
}

// A round bar's volume without the factor of π/4, in cubic hundredths of a millimeter. It's a whole
// number, so two bars are compared exactly.
pub fn bulk(diameter: Diameter, length: Stretch) -> Int {
  diameter.units * diameter.units * length.units
}

const quarter_pi = 0.7853981633974483
const kilograms_per_cubic_mm = 0.00000785

pub fn kilograms(of_bulk: Int) -> F64 {
  F64(of_bulk) / 1_000_000.0 * quarter_pi * kilograms_per_cubic_mm
}

pub fn Stock.kilograms(self) -> F64 { kilograms(bulk(@diameter, @length)) }
