// Sizes are exact decimals, so no sum of cuts is ever off by a rounding error. Two places are
// enough for inch stock, such as 31.75 mm.
pub type Millimeters = Decimal(2)

// A form shows the message that follows each `where`.
pub type Diameter = Millimeters where 0 < it <= 1_000, "Enter a diameter above 0, up to 1,000 mm."
pub type Length = Millimeters where 0 < it <= 12_000, "Enter a length above 0, up to 12,000 mm."
pub type Allowance = Millimeters where 0 <= it <= 500, "Enter an allowance from 0 to 500 mm."
pub type SawWidth = Millimeters where 0.1 <= it <= 20, "Enter a width from 0.1 to 20 mm."

// A stretch of a bar, which may be none of it.
pub type Stretch = Millimeters where 0 <= it <= 12_000

// Writes a size as a drawing would, with no trailing zeros.
pub fn figure(size: Millimeters) -> Text {
  text: Text = "{size}"
  text.strip_suffix(".00") else text.strip_suffix("0") else text
}

pub fn mm(size: Millimeters) -> Text { "{figure(size)} mm" }

expect [figure(0), figure(100), figure(63.5), figure(31.75)] == ["0", "100", "63.5", "31.75"]
