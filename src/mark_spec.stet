// The words that claims about marks are made in. They read the saved requests themselves, and use
// no index and none of the code that they judge.
import ../share/cutting
import ../share/sizes { Length, SawWidth, Stretch }
import ./access { Dealing }
import ./marks { Mark }
import ./request_spec { open_dealings }
import ./state { State }

// The lengths of those that are waiting for that bar.
pub spec fn lengths_in(dealings: [Dealing], number: Int) -> [Length] {
  dealings.filter_map(it => length_in(it, number))
}

spec fn length_in(dealing: Dealing, number: Int) -> Length? {
  request = dealing.request
  if request.status is :waiting and request.ask.bar_number == number {
    request.ask.length
  } else {
    none
  }
}

pub spec fn sums_up(mark: Mark, asked: [Length], left: Stretch, saw_width: SawWidth) -> Bool {
  total = asked.sum(length => length.units)
  mark.count == asked.size
    and mark.total.units == total
    and mark.is_short == (left.units < total + (asked.size - 1) * saw_width.units)
}

pub spec fn is_mark_of(db: State, number: Int, mark: Mark, asked: [Length]) -> Bool {
  db.bars.row(number) is some(bar)
    and db.shops.row(bar.shop_id) is some(owner)
    and sums_up(mark, asked, bar.length, owner.saw_width)
}

pub spec fn is_right(db: State, shop_id: Str, number: Int, sent: Mark?) -> Bool {
  asked = lengths_in(open_dealings(db, shop_id), number)
  mark = sent else return asked.is_empty()
  not asked.is_empty() and is_mark_of(db, number, mark, asked)
}

// Whether each piece is granted, if they're sawn off one after another as `agree` would.
pub spec fn can_cut_all(asked: [Length], left: Stretch, saw_width: SawWidth) -> Bool {
  first = asked.first() else return true
  split = cutting.split(left, first, saw_width) else return false
  can_cut_all(asked[1..], split.remainder, saw_width)
}

pub proof fn what_cutting_takes(asked: [Length], left: Stretch, saw_width: SawWidth) {
  claim can_cut_all(asked, left, saw_width)
    == (left.units >= asked.sum(length => length.units) + (asked.size - 1) * saw_width.units)

  if asked.first() is some(first) {
    prove asked[1..].sum(length => length.units) >= asked.size - 1
    if cutting.split(left, first, saw_width) is some(split) {
      what_cutting_takes(asked[1..], split.remainder, saw_width)
    }
  }
}
