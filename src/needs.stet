// A shop keeps a shaft as a need until it has the steel.
import calls { Seen }
import server/backend { Now, Tx, User }
import server/private_rows { Private }
import ../share/cutting { Shaft }
import ../share/grades { Grade }
import ../share/searches { Search }
import ../share/sizes { Length }
import ./access
import ./account
import ./need_rows { Brief, Need }
import ./need_spec { is_open_to, may_ask_for, saved_need }
import ./need_steps
import ./request_limit
import ./request_rows { Purpose }
import ./request_spec { saved_request }
import ./requests { Choice, Wanted }
import ./search { Found, search_or_refuse }
import ./state { State }

const most_needs = 30
const most_waiting = 5

pub type Status = need_rows.Status

pub data Reason { purpose: Purpose, is_urgent: Bool = false }

export mutation save(
  user: User,
  now: Now,
  edit db: State,
  edit tx: Tx,
  shaft: Shaft,
  other_grades: List<Grade>,
  reason: Reason,
) -> Text {
  viewer = access.member(db, user)
  wanted = search_or_refuse(shaft, other_grades)
  if db.needs.count_by(it => it.live, viewer.shop_id) >= most_needs {
    fail calls.invalid(
      "A shop can have {most_needs} needs that are open or met. One has to be finished or cancelled first."
    )
  }

  Reason { purpose, is_urgent } = reason
  brief = Brief { saver_id: user.id, search: wanted, purpose, is_urgent, at: now }
  id = tx.new_id()
  db.needs.insert(id, Private(viewer.shop_id, Need { brief }))
  id
}

// Returns the request's id.
export mutation ask(
  user: User,
  now: Now,
  edit db: State,
  edit tx: Tx,
  id: Text,
  seen: Seen<Choice>,
  length: Length,
) -> Text {
  // The rules would all hold if every request were refused.
  claim succeeds
    == (may_ask_for(old db, user.id, id, seen.value, length)
      and request_limit.allows(old db, user.id, seen.value.number, now))
  claim if succeeds {
    saved_request(db, result) is some(saved)
      and saved.ask.need_id == id
      and saved.ask.bar_number == seen.value.number
      and saved.ask.length == length
  }

  viewer = access.member(db, user)
  need = access.need(db, viewer, id)
  check_is_open(need)
  if db.requests.count_by(it => it.waiting_on, (id, seen.value.number)) > 0 {
    fail calls.invalid("A request for this bar is already waiting for this need.")
  }

  if db.requests.count_by(it => it.waiting_for, id) >= most_waiting {
    fail calls.invalid(
      "A need can have {most_waiting} requests waiting. Withdraw one, or wait for an answer."
    )
  }

  // The supplier is shown the shaft in their own bar's grade, and learns of no other.
  shaft = need.brief.search.shaft_from(seen.value.grade)
  wanted = Wanted { length, purpose: need.brief.purpose, is_urgent: need.brief.is_urgent }
  requests.place(viewer, now, edit db, edit tx, seen, shaft, wanted, id)
}

// What a need is for never changes, so its id is enough for a screen that's out of date.
export mutation cancel(user: User, now: Now, edit db: State, id: Text) {
  claim succeeds == is_open_to(old db, user.id, id)
  claim if succeeds { saved_need(db, id)?.status == :cancelled }

  check_is_open(access.need(db, access.member(db, user), id))
  need_steps.move_on(edit db, id, :open, :cancelled)
  need_steps.withdraw_waiting(edit db, id, :need_cancelled, now)
}

fn check_is_open(need: Need) {
  match need.status {
    :open => {}
    :met(_) => fail calls.invalid("A piece has already been agreed for this need.")
    :finished(_) => fail calls.invalid("This need is finished.")
    :cancelled => fail calls.invalid("This need has been cancelled.")
  }
}

pub data ShownNeed {
  key id: Text,
  search: Search,
  purpose: Text,
  is_urgent: Bool,
  status: Status,
  saver: Text,
  saved_at: Moment,
}

// Those that are open or met come first, then stopped mills, and then the oldest.
export query list(user: User, db: State) -> List<ShownNeed> {
  access.needs(db, access.member(db, user))
    .map(((id, need)) => shown(db, id, need))
    .sorted_by(need => (not need.status.is_live(), not need.is_urgent, need.saved_at))
}

export query one(user: User, db: State, id: Text) -> ShownNeed {
  shown(db, id, access.need(db, access.member(db, user), id))
}

// This is none unless the need is open.
export query suggestions(user: User, db: State, id: Text) -> Found? {
  need = access.need(db, access.member(db, user), id)
  if need.status is not :open { return none }
  search.suggest(user, db, need.brief.search.shaft, need.brief.search.other_grades)
}

fn shown(db: State, id: Str, need: Need) -> ShownNeed {
  brief = need.brief
  ShownNeed {
    id,
    search: brief.search,
    purpose: brief.purpose,
    is_urgent: brief.is_urgent,
    status: need.status,
    saver: account.name_of(db, brief.saver_id),
    saved_at: brief.at,
  }
}
