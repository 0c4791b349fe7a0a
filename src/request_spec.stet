// The words that claims about requests are made in. None of this is built, and it uses none of the
// code that it judges.
import server/private_rows { Private }
import ../share/cutting { Shaft, Stock }
import ./access { Dealing }
import ./attendance { has_working_storekeeper }
import ./ranking
import ./request_rows { Request }
import ./requests { Choice, Wanted }
import ./shop_rows { Worker }
import ./state { State }

pub spec fn saved_request(db: State, id: Str) -> Request? {
  stored = try db.requests.row(id)
  stored.read(private_rows.read_as(stored.owner))
}

pub spec fn is_open(db: State, id: Str) -> Bool {
  saved_request(db, id)?.status is some(:waiting | :agreed)
}

pub spec fn is_party_to(db: State, shop_id: Str, id: Str) -> Bool {
  db.requests.row(id)?.owner == shop_id or saved_request(db, id)?.ask.supplier_id == shop_id
}

pub spec fn may_see(db: State, user_id: Str, id: Str) -> Bool {
  access.shop_of(db, user_id) is some(shop_id) and is_party_to(db, shop_id, id)
}

pub spec fn open_rows(db: State, shop_id: Str) -> [(Text, Private<Request>)] {
  claim result.strictly_sorted((a, b) => a.0 < b.0)

  db.requests.entries().filter(row => is_party_to(db, shop_id, row.0) and is_open(db, row.0))
}

pub proof fn same_open_rows(one: State, other: State, shop_id: Str) {
  require every id: Text {
    is_untouched(one, other, id)
      or not (is_party_to(one, shop_id, id) or is_party_to(other, shop_id, id))
  }

  claim identical(open_rows(one, shop_id), open_rows(other, shop_id))

  (was, rows) = (open_rows(one, shop_id), open_rows(other, shop_id))
  prove every row in was {
    any entry in other.requests.entries() { identical(entry, row) }
  }

  prove every row in was {
    any entry in rows { identical(entry, row) }
  }

  prove every row in rows {
    any entry in one.requests.entries() { identical(entry, row) }
  }

  prove every row in rows {
    any entry in was { identical(entry, row) }
  }

  same_members_sorted(was, rows, (a, b) => a.0 < b.0)
}

// The requests that a shop made or was sent, and that are waiting or agreed.
pub spec fn open_dealings(db: State, shop_id: Str) -> [Dealing] {
  open_rows(db, shop_id).filter_map(row => dealing_in(row.0, row.1))
}

spec fn dealing_in(id: Text, stored: Private<Request>) -> Dealing? {
  request = try stored.read(private_rows.read_as(stored.owner))
  Dealing { id, asking_shop_id: stored.owner, request }
}

// Whether that bar is on the board, and has such a piece in it.
pub spec fn offers(db: State, number: Int, piece: Stock) -> Bool {
  db.bars.row(number) is some(bar)
    and db.shops.row(bar.shop_id) is not none
    and not bar.is_held_back
    and not bar.is_retired
    and bar.grade == piece.grade
    and bar.diameter == piece.diameter
    and bar.length >= piece.length
}

pub spec fn may_agree(db: State, user_id: Str, id: Str) -> Bool {
  Request { ask, status, .. } = saved_request(db, id) else return false
  status is :waiting
    and db.workers.row(user_id) == Worker { shop_id: ask.supplier_id, job: :storekeeper }
    and db.bars.row(ask.bar_number)?.shop_id == ask.supplier_id
    and offers(db, ask.bar_number, Stock {
      grade: ask.grade,
      diameter: ask.diameter,
      length: ask.length,
    })
}

pub spec fn may_ask(
  db: State,
  user_id: Str,
  choice: Choice,
  shaft: Shaft?,
  wanted: Wanted,
) -> Bool {
  piece = Stock { grade: choice.grade, diameter: choice.diameter, length: wanted.length }
  if shaft is some(finished) and not ranking.covers(piece, finished, []) { return false }
  access.shop_of(db, user_id) is not none
    and offers(db, choice.number, piece)
    and db.bars.row(choice.number) is some(bar)
    and has_working_storekeeper(db, bar.shop_id)
}

pub spec fn is_as_asked(request: Request, choice: Choice, shaft: Shaft?, wanted: Wanted) -> Bool {
  ask = request.ask
  choice == Choice { number: ask.bar_number, grade: ask.grade, diameter: ask.diameter }
    and wanted == Wanted { length: ask.length, purpose: ask.purpose, is_urgent: ask.is_urgent }
    and shaft == ask.shaft
}

pub spec fn relies_on(db: State, id: Str, number: Int) -> Bool {
  request = saved_request(db, id) else return false
  request.ask.bar_number == number
    and (is_open(db, id) or (request.status is :collected and not request.is_warned))
}

pub spec fn may_answer(db: State, user_id: Str, id: Str) -> Bool {
  saved_request(db, id) is some(request)
    and db.workers.row(user_id) == Worker { shop_id: request.ask.supplier_id, job: :storekeeper }
}

pub spec fn is_untouched(before: State, after: State, id: Str) -> Bool {
  identical(after.requests.row(id), before.requests.row(id))
}

pub spec fn is_agreed(before: State, after: State, id: Str) -> Bool {
  (some(was), some(request)) =
    (saved_request(before, id), saved_request(after, id)) else return false
  after.requests.row(id)?.owner == before.requests.row(id)?.owner
    and request.status is :agreed
    and identical(request.ask, was.ask)
    and request.is_warned == was.is_warned
}

// What retiring its bar does to a request that relied on it.
pub spec fn is_closed_with_warning(before: State, after: State, id: Str) -> Bool {
  (some(was), some(request)) =
    (saved_request(before, id), saved_request(after, id)) else return false
  after.requests.row(id)?.owner == before.requests.row(id)?.owner
    and request.ask == was.ask
    and request.is_warned
    and match was.status {
      :waiting => request.status is :declined
      :agreed => request.status is :called_off
      else => request == Request { ..was, is_warned: true }
    }
}

// This reads the rows themselves, and doesn't rest on an index as the rules do.
pub spec fn none_open_for_retired_bars(db: State) -> Bool {
  every id: Text {
    if saved_request(db, id) is some(request) and is_open(db, id) {
      db.bars.row(request.ask.bar_number)?.is_retired != true
    }
  }
}
