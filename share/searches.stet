// What a search asks for: a shaft, and any other grades that are approved for it.
import ./cutting { Shaft, Shortfall, Stock }
import ./grades { Grade }

pub type OtherGrades = List<Grade> where it.size <= 3

pub data Search { shaft: Shaft, other_grades: OtherGrades = [] }

pub const too_many_grades = "Name up to three other grades."

// Returns none if there are too many. A repeat counts once, and the shaft's own grade not at all.
pub fn search_for(shaft: Shaft, named: [Grade]) -> Search? {
  claim (result is none) == (Grade.all.count(it => it != shaft.grade and named.has(it)) > 3)
  claim if result is some(search) {
    search.shaft == shaft and every grade: Grade {
      search.other_grades.has(grade) == (grade != shaft.grade and named.has(grade))
    }
  }

  others = Grade.all.filter(grade => grade != shaft.grade and named.has(grade))
  Search { shaft, other_grades: try OtherGrades.of(others) }
}

// The shaft's own grade comes first.
pub fn Search.grades(self) -> List<Grade> { List.filled(1, @shaft.grade) + @other_grades }

// The shaft as it's asked for from a bar of that grade. It keeps its own grade unless the bar's was
// named, so no other bar can cover it.
pub fn Search.shaft_from(self, grade: Grade) -> Shaft {
  if @other_grades.has(grade) { Shaft { ..@shaft, grade } } else { @shaft }
}

pub fn Search.shortfall(self, stock: Stock) -> Shortfall? {
  cutting.shortfall(stock, @shaft_from(stock.grade))
}
