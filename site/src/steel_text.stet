// How steel is written on every screen.
import locale
import ../../share/cutting { Stock }
import ../../share/sizes { figure, mm }

pub fn kg(weight: F64) -> Text {
  "{locale.number(weight, decimals: if weight < 10.0 { 2 } else { 1 })} kg"
}

pub fn stock_name(stock: Stock) -> Text {
  "{stock.grade.label} Ø{figure(stock.diameter)} × {mm(stock.length)}"
}
