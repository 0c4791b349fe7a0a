// The words that `search.suggest` makes its claims in. They read the saved rows themselves, and use
// no index and none of the code that they judge.
import ../share/cutting { Shaft, Stock }
import ../share/grades { Grade }
import ./attendance { has_working_storekeeper }
import ./ranking { Candidate }
import ./search { Found, Suggestion }
import ./shops
import ./state { State }

// The saved bar with that number and its own shop's saw, if it's on the board and covers the shaft
// in its own grade or one of the others.
pub spec fn suitable(db: State, number: Int, shaft: Shaft, others: [Grade]) -> Candidate? {
  opaque

  bar = try db.bars.row(number)
  owner = try db.shops.row(bar.shop_id)
  stock = Stock { grade: bar.grade, diameter: bar.diameter, length: bar.length }
  if bar.is_held_back or bar.is_retired or not ranking.covers(stock, shaft, others) { return none }
  if not has_working_storekeeper(db, bar.shop_id) { return none }
  Candidate { number, stock, saw_width: owner.saw_width }
}

spec fn beats(db: State, number: Int, other_number: Int, shaft: Shaft, others: [Grade]) -> Bool {
  suitable(db, number, shaft, others) is some(bar)
    and suitable(db, other_number, shaft, others) is some(other)
    and ranking.is_better(bar, other, shaft)
}

pub spec fn is_best_first(db: State, sent: [Suggestion], shaft: Shaft, others: [Grade]) -> Bool {
  every later in 0..sent.size {
    every earlier in 0..later {
      not beats(db, sent[later].listing.number, sent[earlier].listing.number, shaft, others)
    }
  }
}

spec fn is_shop_of(db: State, sent: shops.Details, number: Int) -> Bool {
  db.bars.row(number) is some(bar)
    and db.shops.row(bar.shop_id) is some(owner)
    and sent.name == owner.name
    and sent.phone == owner.phone
}

spec fn beats_any(
  db: State,
  number: Int,
  sent: [Suggestion],
  shaft: Shaft,
  others: [Grade],
) -> Bool {
  any other in sent { beats(db, number, other.listing.number, shaft, others) }
}

// The bar would do, and is shown with its saved size, its shop and the cut that their saw makes.
pub spec fn is_truthful(db: State, sent: Suggestion, shaft: Shaft, others: [Grade]) -> Bool {
  suitable(db, sent.listing.number, shaft, others) is some(bar)
    and sent.listing.stock == bar.stock
    and ranking.is_cut_for(sent.split, bar, shaft)
    and is_shop_of(db, sent.listing.shop, bar.number)
}

// A bar that would do is left out only for 20 that are at least as good, and the reply says so.
pub spec fn misses_none(db: State, found: Found, shaft: Shaft, others: [Grade]) -> Bool {
  every number: Int {
    is_sent = any sent in found.suggestions { sent.listing.number == number }
    if suitable(db, number, shaft, others) is not none and not is_sent {
      found.suggestions.size == 20
        and found.more > 0
        and not beats_any(db, number, found.suggestions, shaft, others)
    }
  }
}

pub spec fn names_too_many(wanted: Shaft?, others: [Grade]) -> Bool {
  wanted is some(shaft) and Grade.all.count(it => it != shaft.grade and others.has(it)) > 3
}
