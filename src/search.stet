// Finding the bars that a shaft could come from.
import calls
import server/backend { User }
import ../share/cutting { Shaft, Split }
import ../share/grades { Grade }
import ../share/searches { Search }
import ../share/sizes { Diameter, Stretch }
import ./access
import ./bars { Listing }
import ./ranking { Candidate }
import ./search_spec { is_best_first, is_truthful, misses_none, names_too_many, suitable }
import ./shop_rules { all_have_shops }
import ./state { State }

const most_suggestions = 20

pub data Suggestion { listing: Listing, split: Split, shaved_kilograms: F64 }

// The counts are of the other bars in any of the search's grades, and explain a short list.
pub data Found {
  suggestions: List<Suggestion> = [],
  more: Int = 0,
  too_thin: Int = 0,
  too_short: Int = 0,
}

// The search screen calls this with none until its form has been filled in.
export query suggest(
  user: User,
  db: State,
  wanted: Shaft?,
  other_grades: List<Grade> = [],
) -> Found {
  claim if all_have_shops(db) {
    succeeds
      == (access.shop_of(db, user.id) is not none and not names_too_many(wanted, other_grades))
  }

  claim if succeeds and wanted is some(shaft) {
    every sent in result.suggestions { is_truthful(db, sent, shaft, other_grades) }
  }

  claim if succeeds { result.suggestions.size <= 20 }
  claim if succeeds { result.suggestions.all_distinct(sent => sent.listing.number) }
  claim if succeeds and wanted is some(shaft) {
    is_best_first(db, result.suggestions, shaft, other_grades)
  }

  claim if succeeds and wanted is some(shaft) { misses_none(db, result, shaft, other_grades) }

  viewer = access.member(db, user)
  shaft = wanted else return Found {}
  search = search_or_refuse(shaft, other_grades)
  candidates = candidates_for(db, viewer, search)
  fits = ranking.rank(candidates, search)
  prove every fit in fits {
    suitable(db, fit.candidate.number, shaft, other_grades) == fit.candidate
  }

  prove every number: Int {
    if suitable(db, number, shaft, other_grades) is some(bar) {
      any fit in fits { fit.candidate == bar }
    }
  }

  shown = min(fits.size, most_suggestions)
  suggestions = fits[..shown].map(fit => suggestion(db, viewer, fit))
  prove suggestions.size == shown
  prove every i in 0..shown { suggestions[i].listing.number == fits[i].candidate.number }
  prove every i in 0..shown {
    suitable(db, suggestions[i].listing.number, shaft, other_grades) == fits[i].candidate
  }

  Found {
    suggestions,
    more: fits.size - shown,
    too_thin: candidates.count(it => search.shortfall(it.stock) == :too_thin),
    too_short: candidates.count(it => search.shortfall(it.stock) == :too_short),
  }
}

pub fn search_or_refuse(shaft: Shaft, other_grades: [Grade]) -> Search {
  searches.search_for(shaft, other_grades) else fail calls.invalid(searches.too_many_grades)
}

fn candidates_for(db: State, viewer: access.Member, search: Search) -> List<Candidate> {
  claim if succeeds { result.all_distinct(it => it.number) }
  claim if succeeds {
    every bar in result {
      if ranking.covers(bar.stock, search.shaft, search.other_grades) {
        suitable(db, bar.number, search.shaft, search.other_grades) == bar
      }
    }
  }

  claim if succeeds {
    every number: Int {
      if suitable(db, number, search.shaft, search.other_grades) is some(bar) { result.has(bar) }
    }
  }

  access.board_of_grades(db, viewer, search.grades()).map(((number, bar)) => Candidate {
    number,
    stock: bar.stock(),
    saw_width: access.shop(db, viewer, bar.shop_id).saw_width,
  })
}

fn suggestion(db: State, viewer: access.Member, fit: ranking.Fit) -> Suggestion {
  claim if succeeds {
    result.listing.number == fit.candidate.number and result.split == fit.split
  }

  number = fit.candidate.number
  Suggestion {
    listing: bars.listing(db, viewer, number, access.bar(db, viewer, number), :on_board),
    split: fit.split,
    shaved_kilograms: cutting.kilograms(fit.shaved),
  }
}

pub data GradeOnOffer { key grade: Grade, count: Int, thickest: Diameter, longest: Stretch }

export query grades_on_offer(user: User, db: State) -> List<GradeOnOffer> {
  viewer = access.member(db, user)
  Grade.all.filter_map(grade => {
    stocks = access.board_of_grade(db, viewer, grade).map(((_, bar)) => bar.stock())
    thickest = try stocks.map(it => it.diameter).max()
    longest = try stocks.map(it => it.length).max()
    some(GradeOnOffer { grade, count: stocks.size, thickest, longest })
  })
}
