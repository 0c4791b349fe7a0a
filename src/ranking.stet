// Which bars a shaft could come from, and in what order to suggest them.
import ../share/cutting { Shaft, Split, Stock, bulk }
import ../share/sizes { SawWidth }

pub data Candidate { number: Int, stock: Stock, saw_width: SawWidth }

// `shaved` is a bulk, as in cutting.stet.
pub data Fit { candidate: Candidate, split: Split, shaved: Int }

spec fn covers(stock: Stock, shaft: Shaft) -> Bool {
  stock.grade == shaft.grade
    and stock.diameter >= shaft.diameter + shaft.turning_allowance
    and stock.length >= shaft.length + shaft.cutting_allowance
}

// Whatever was in the bar, and ends up in neither the remainder nor the shaft.
spec fn metal_lost(fit: Fit, shaft: Shaft) -> Int {
  (bar, finished) = (fit.candidate.stock.diameter.units, shaft.diameter.units)
  bar * bar * (fit.candidate.stock.length.units - fit.split.remainder.units)
    - finished * finished * shaft.length.units
}

fn try_fit(candidate: Candidate, shaft: Shaft) -> Fit? {
  claim (result is not none) == covers(candidate.stock, shaft)
  claim if result is some(fit) {
    fit.candidate == candidate
      and fit.shaved == metal_lost(fit, shaft)
      and fit.split.piece >= shaft.length + shaft.cutting_allowance
  }

  stock = candidate.stock
  if cutting.shortfall(stock, shaft) is not none { return none }
  split = try cutting.split(stock.length, shaft.rough_length(), candidate.saw_width)
  taken = bulk(stock.diameter, split.piece + split.sawn_away)
  Fit { candidate, split, shaved: taken - bulk(shaft.diameter, shaft.length) }
}

// Of two bars that waste the same, the shorter comes first, which saves long bars for long shafts.
pub fn rank(candidates: [Candidate], shaft: Shaft) -> List<Fit> {
  claim every fit in result {
    candidates.has(fit.candidate) and covers(fit.candidate.stock, shaft)
  }

  claim every candidate in candidates {
    if covers(candidate.stock, shaft) {
      any fit in result { fit.candidate == candidate }
    }
  }

  claim every fit in result { fit.shaved == metal_lost(fit, shaft) }
  claim every i in 1..result.size { result[i - 1].shaved <= result[i].shaved }

  // Nobody is sent to fetch a piece that's too short for the job.
  claim every fit in result { fit.split.piece >= shaft.length + shaft.cutting_allowance }

  var fits = candidates.filter_map(candidate => try_fit(candidate, shaft))
  fits.sort_by(fit => (fit.shaved, fit.candidate.stock.length.units, fit.candidate.number))
  fits
}
