// The requests that a shop has made and been sent, as its people see them.
import server/backend { User }
import ../share/cutting { Shaft, Stock }
import ./access { Dealing, Member }
import ./account
import ./attendance { is_attended }
import ./bar_rows { Bar }
import ./outlook
import ./request_rows
import ./request_spec { is_open, may_see }
import ./shops
import ./state { State }

pub type Status = request_rows.Status

pub type Cause = request_rows.Cause

pub data ShownRequest {
  key id: Text,
  status: Status,
  bar_number: Int,
  bar: Stock,
  piece: Stock,
  shaft: Shaft?,
  outlook: outlook.Outlook?,  // none unless it's waiting
  is_unattended: Bool,        // It's waiting, and nobody can answer it.
  purpose: Text,
  is_urgent: Bool,
  reply: Text,
  is_warned: Bool,  // that its bar was wrongly described
  asker: Text,
  asking_shop: shops.Details,
  supplier: shops.Details,
  asked_at: Moment,
  updated_at: Moment,
  is_from_us: Bool,
  is_to_us: Bool,
  may_answer: Bool,

  // These are none unless it's from us.
  need_id: Text?,
  cause: Cause?,
}

// Stopped mills come first, and then whoever has waited longest.
export query open(user: User, db: State) -> List<ShownRequest> {
  claim if succeeds {
    every sent in result { may_see(db, user.id, sent.id) }
  }

  claim if succeeds {
    every id: Text {
      if may_see(db, user.id, id) and is_open(db, id) {
        any sent in result { sent.id == id }
      }
    }
  }

  viewer = access.member(db, user)
  dealings = access.open_requests(db, viewer)
  bars = bars_in(db, viewer, dealings)
  dealings
    .map(dealing => shown(db, viewer, dealing, bars))
    .sorted_by(request => (not request.is_urgent, request.asked_at))
}

export query closed(user: User, db: State) -> List<ShownRequest> {
  claim if succeeds {
    every sent in result { may_see(db, user.id, sent.id) }
  }

  claim if succeeds {
    every id: Text {
      if may_see(db, user.id, id) and not is_open(db, id) {
        any sent in result { sent.id == id }
      }
    }
  }

  viewer = access.member(db, user)
  dealings = access.closed_requests(db, viewer)
  bars = bars_in(db, viewer, dealings)
  dealings.map(dealing => shown(db, viewer, dealing, bars))
}

// The oldest comes first.
export query for_need(user: User, db: State, id: Text) -> List<ShownRequest> {
  viewer = access.member(db, user)
  dealings = access.requests_for_need(db, viewer, id)
  bars = bars_in(db, viewer, dealings)
  dealings.map(dealing => shown(db, viewer, dealing, bars))
}

// Reading a bar copies all of its cuts, so each is read once, however many requests it has.
fn bars_in(db: State, viewer: Member, dealings: [Dealing]) -> Map<Int, Bar> {
  var bars = Map<Int, Bar>()
  for dealing in dealings {
    number = dealing.request.ask.bar_number
    if not bars.has(number) { bars[number] = access.bar(db, viewer, number) }
  }

  bars
}

fn shown(db: State, viewer: Member, dealing: Dealing, bars: Map<Int, Bar>) -> ShownRequest {
  claim if succeeds { result.id == dealing.id }

  // A supplier isn't told that a request is for a need.
  claim if succeeds and viewer.shop_id != dealing.asking_shop_id {
    result.need_id is none and result.cause is none
  }

  request_rows.Request { ask, status, reply, updated_at, is_warned, cause } = dealing.request
  is_from_us = dealing.asking_shop_id == viewer.shop_id
  bar = bars.get(ask.bar_number) else panic("`bars_in` has each request's bar")
  supplier = shops.details_of(db, viewer, ask.supplier_id)

  // Someone who is given a whole bar gets a little more than they asked for. That can only be its
  // last cut.
  length = if bar.cuts.last() is some(cut) and cut.request_id == dealing.id {
    cut.piece
  } else {
    ask.length
  }

  ShownRequest {
    id: dealing.id,
    status,
    bar_number: ask.bar_number,
    bar: bar.stock(),
    piece: Stock { grade: ask.grade, diameter: ask.diameter, length },
    shaft: ask.shaft,
    outlook: if status is :waiting { outlook.of(ask, bar, supplier.saw_width) } else { none },
    is_unattended: status is :waiting and not is_attended(db, ask.supplier_id),
    purpose: ask.purpose,
    is_urgent: ask.is_urgent,
    reply,
    is_warned,
    asker: account.name_of(db, ask.asker_id),
    asking_shop: shops.details_of(db, viewer, dealing.asking_shop_id),
    supplier,
    asked_at: ask.at,
    updated_at,
    is_from_us,
    is_to_us: ask.supplier_id == viewer.shop_id,
    may_answer: viewer.keeps_store_of(ask.supplier_id),
    need_id: if is_from_us { ask.need_id } else { none },
    cause: if is_from_us { cause } else { none },
  }
}
