// Which bars a shaft could come from, and in what order to suggest them.
import ../share/cutting { Shaft, Split, Stock, bulk }
import ../share/grades { Grade }
import ../share/searches { Search }
import ../share/sizes { SawWidth }

pub data Candidate { number: Int, stock: Stock, saw_width: SawWidth }

// `shaved` is a bulk, as in cutting.stet.
pub data Fit { candidate: Candidate, split: Split, shaved: Int }

pub spec fn covers(stock: Stock, shaft: Shaft, other_grades: [Grade]) -> Bool {
  (stock.grade == shaft.grade or other_grades.has(stock.grade))
    and stock.diameter >= shaft.diameter + shaft.turning_allowance
    and stock.length >= shaft.length + shaft.cutting_allowance
}

// The rough length is sawn off and the rest stays, unless the bar has no room for the blade.
pub spec fn is_cut_for(split: Split, candidate: Candidate, shaft: Shaft) -> Bool {
  Candidate { stock, saw_width, .. } = candidate
  rough = shaft.length + shaft.cutting_allowance
  if rough + saw_width <= stock.length {
    split.piece == rough
      and split.sawn_away == saw_width
      and split.remainder == stock.length - rough - saw_width
  } else {
    split.piece == stock.length and split.sawn_away == 0 and split.remainder == 0
  }
}

// Whatever leaves the bar, and doesn't end up in the shaft.
pub spec fn metal_lost(candidate: Candidate, shaft: Shaft) -> Int {
  Candidate { stock, saw_width, .. } = candidate
  (bar, finished) = (stock.diameter.units, shaft.diameter.units)
  needed = shaft.length.units + shaft.cutting_allowance.units + saw_width.units
  bar * bar * min(needed, stock.length.units) - finished * finished * shaft.length.units
}

// Of two bars that waste the same, the shorter comes first, which saves long bars for long shafts.
pub spec fn is_better(a: Candidate, b: Candidate, shaft: Shaft) -> Bool {
  (a_lost, b_lost) = (metal_lost(a, shaft), metal_lost(b, shaft))
  if a_lost != b_lost { return a_lost < b_lost }
  if a.stock.length != b.stock.length { return a.stock.length < b.stock.length }
  a.number < b.number
}

fn try_fit(candidate: Candidate, search: Search) -> Fit? {
  spec shaft = search.shaft
  claim (result is not none) == covers(candidate.stock, shaft, search.other_grades)
  claim if result is some(fit) {
    fit.candidate == candidate
      and fit.shaved == metal_lost(candidate, shaft)
      and is_cut_for(fit.split, candidate, shaft)
      and fit.split.piece >= shaft.length + shaft.cutting_allowance
  }

  (stock, finished) = (candidate.stock, search.shaft)
  if search.shortfall(stock) is not none { return none }
  split = try cutting.split(stock.length, finished.rough_length(), candidate.saw_width)
  taken = bulk(stock.diameter, split.piece + split.sawn_away)
  Fit { candidate, split, shaved: taken - bulk(finished.diameter, finished.length) }
}

fn rank_key(fit: Fit) -> (Int, Int, Int) {
  (fit.shaved, fit.candidate.stock.length.units, fit.candidate.number)
}

pub fn rank(candidates: [Candidate], search: Search) -> List<Fit> {
  spec shaft = search.shaft
  claim every fit in result {
    candidates.has(fit.candidate) and covers(fit.candidate.stock, shaft, search.other_grades)
  }

  claim every candidate in candidates {
    if covers(candidate.stock, shaft, search.other_grades) {
      any fit in result { fit.candidate == candidate }
    }
  }

  claim every fit in result {
    is_cut_for(fit.split, fit.candidate, shaft) and fit.shaved == metal_lost(fit.candidate, shaft)
  }

  claim every later in 0..result.size {
    every earlier in 0..later {
      not is_better(result[later].candidate, result[earlier].candidate, shaft)
    }
  }

  // No bar is suggested twice.
  claim result.size == candidates.count(it => covers(it.stock, shaft, search.other_grades))
  claim if candidates.all_distinct(it => it.number) {
    result.all_distinct(fit => fit.candidate.number)
  }

  // Nobody is sent to fetch a piece that's too short for the job.
  claim every fit in result { fit.split.piece >= shaft.length + shaft.cutting_allowance }

  var fits = candidates.filter_map(candidate => try_fit(candidate, search))
  fits.sort_by(rank_key)
  fits
}

// The first that `rank` would give, with no sorting.
pub fn best(candidates: [Candidate], search: Search) -> Fit? {
  claim if result is some(fit) {
    candidates.has(fit.candidate) and covers(fit.candidate.stock, search.shaft, search.other_grades)
  }

  claim every candidate in candidates {
    if covers(candidate.stock, search.shaft, search.other_grades) {
      result is some(fit) and not is_better(candidate, fit.candidate, search.shaft)
    }
  }

  candidates.filter_map(candidate => try_fit(candidate, search)).min_by(rank_key)
}
