// How steel is written on every screen.
import locale
import ../../share/cutting { Stock }
import ../../share/grades { Grade }
import ../../share/searches { Search }
import ../../share/sizes { figure, mm }

pub fn kg(weight: F64) -> Text {
  "{locale.number(weight, decimals: if weight < 10.0 { 2 } else { 1 })} kg"
}

pub fn stock_name(stock: Stock) -> Text {
  "{stock.grade.label} Ø{figure(stock.diameter)} × {mm(stock.length)}"
}

// Gives "EN8", or "EN8, EN9 or EN19".
pub fn any_of(grades: [Grade]) -> Text {
  labels = grades.map(it => it.label)
  if labels.size < 2 { return labels.join("") }
  "{labels[..labels.size - 1].join(", ")} or {labels[labels.size - 1]}"
}

// The finished shaft, in all the grades that will do.
pub fn shaft_name(search: Search) -> Text {
  "{any_of(search.grades())}, Ø{figure(search.shaft.diameter)} × {mm(search.shaft.length)}"
}
