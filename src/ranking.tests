import ../share/grades { Grade }
import ../share/sizes { Diameter, Stretch }

pub const pump_shaft: Shaft = Shaft {
  grade: :en8,
  diameter: 75,
  length: 600,
  turning_allowance: 5,
  cutting_allowance: 10,
}

fn bar(
  number: Int,
  diameter: Diameter,
  length: Stretch,
  grade: Grade = :en8,
  saw_width: SawWidth = 3,
) -> Candidate {
  Candidate { number, stock: Stock { grade, diameter, length }, saw_width }
}

fn order(candidates: [Candidate], other_grades: searches.OtherGrades = []) -> List<Int> {
  rank(candidates, Search { shaft: pump_shaft, other_grades }).map(fit => fit.candidate.number)
}

test "a bar has to cover the allowance too, to the last hundredth" {
  expect order([bar(1, 79.99, 900), bar(2, 90, 609.99), bar(3, 80, 610), bar(4, 80, 0)]) == [3]
  expect order([bar(1, 80, 900, grade: :en9)]).is_empty() and order([]).is_empty()
}

test "a long thin bar beats a short thick one, since its remainder isn't waste" {
  expect order([bar(1, 100, 620), bar(2, 80, 6000), bar(3, 90, 610)]) == [2, 3, 1]
}

test "the saw's width counts as waste" {
  expect order([bar(1, 80, 700, saw_width: 6), bar(2, 80, 900, saw_width: 1.5), bar(3, 80, 611)])
    == [3, 2, 1]
}

test "a tie goes to the shorter bar, and then to the older" {
  expect order([bar(3, 80, 900), bar(1, 80, 2000), bar(2, 80, 900)]) == [2, 3, 1]
}

test "a named grade is ranked with the shaft's own, which wins no tie" {
  bars = [
    bar(1, 90, 900),
    bar(2, 80, 900, grade: :en9),
    bar(3, 80, 900),
    bar(4, 80, 610, grade: :en19),
  ]
  expect order(bars, other_grades: [:en9]) == [2, 3, 1]
}
