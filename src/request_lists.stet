// The requests that a shop has made and been sent, as its people see them.
import server/backend { User }
import ../share/cutting { Shaft, Stock }
import ./access { Dealing, Member }
import ./account
import ./outlook
import ./request_rows
import ./request_spec { is_open, may_see }
import ./shops
import ./state { State }

pub type Status = request_rows.Status

pub data ShownRequest {
  key id: Text,
  status: Status,
  bar_number: Int,
  bar: Stock,
  piece: Stock,
  shaft: Shaft?,
  outlook: outlook.Outlook?,  // none unless it's waiting
  purpose: Text,
  is_urgent: Bool,
  reply: Text,
  asker: Text,
  asking_shop: shops.Details,
  supplier: shops.Details,
  asked_at: Moment,
  updated_at: Moment,
  is_from_us: Bool,
  is_to_us: Bool,
  may_answer: Bool,
}

// Stopped mills come first, and then whoever has waited longest.
export query open(user: User, db: State) -> List<ShownRequest> {
  claim if succeeds {
    every sent in result { may_see(db, user.id, sent.id) }
  }

  claim if succeeds {
    every id: Text {
      if may_see(db, user.id, id) and is_open(db, id) {
        any sent in result { sent.id == id }
      }
    }
  }

  viewer = access.member(db, user)
  access.open_requests(db, viewer)
    .map(dealing => shown(db, viewer, dealing))
    .sorted_by(request => (not request.is_urgent, request.asked_at))
}

export query closed(user: User, db: State) -> List<ShownRequest> {
  claim if succeeds {
    every sent in result { may_see(db, user.id, sent.id) }
  }

  claim if succeeds {
    every id: Text {
      if may_see(db, user.id, id) and not is_open(db, id) {
        any sent in result { sent.id == id }
      }
    }
  }

  viewer = access.member(db, user)
  access.closed_requests(db, viewer).map(dealing => shown(db, viewer, dealing))
}

fn shown(db: State, viewer: Member, dealing: Dealing) -> ShownRequest {
  claim if succeeds { result.id == dealing.id }

  request_rows.Request { ask, status, reply, updated_at } = dealing.request
  bar = access.bar(db, viewer, ask.bar_number)
  supplier = shops.details_of(db, viewer, ask.supplier_id)

  // Someone who is given a whole bar gets a little more than they asked for.
  length = bar.cuts.first_where(cut => cut.request_id == dealing.id)?.piece else ask.length
  ShownRequest {
    id: dealing.id,
    status,
    bar_number: ask.bar_number,
    bar: bar.stock(),
    piece: Stock { grade: ask.grade, diameter: ask.diameter, length },
    shaft: ask.shaft,
    outlook: if status is :waiting { outlook.of(ask, bar, supplier.saw_width) } else { none },
    purpose: ask.purpose,
    is_urgent: ask.is_urgent,
    reply,
    asker: account.name_of(db, ask.asker_id),
    asking_shop: shops.details_of(db, viewer, dealing.asking_shop_id),
    supplier,
    asked_at: ask.at,
    updated_at,
    is_from_us: dealing.asking_shop_id == viewer.shop_id,
    is_to_us: ask.supplier_id == viewer.shop_id,
    may_answer: viewer.keeps_store_of(ask.supplier_id),
  }
}
