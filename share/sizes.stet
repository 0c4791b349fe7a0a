// Sizes are exact decimals, so no sum of cuts is ever off by a rounding error. Two places are
// enough for inch stock, such as 31.75 mm.
pub type Millimeters = Decimal(2)

// A form shows the message that follows each `where`.
pub type SawWidth = Millimeters where 0.1 <= it <= 20, "Enter a width from 0.1 to 20 mm."

// Writes a size as a drawing would, with no trailing zeros.
pub fn figure(size: Millimeters) -> Text {
  text: Text = "{size}"
  text.strip_suffix(".00") else text.strip_suffix("0") else text
}

pub fn mm(size: Millimeters) -> Text { "{figure(size)} mm" }

expect [figure(0), figure(100), figure(63.5), figure(31.75)] == ["0", "100", "63.5", "31.75"]
