// The words that claims about needs are made in. None of this is built, and it uses none of the
// code that it judges.
import server/private_rows
import ../share/cutting { Shaft }
import ../share/sizes { Length }
import ./access
import ./need_rows { Need, Status }
import ./request_rows { Cause, Request }
import ./request_spec { may_ask, saved_request }
import ./requests { Choice, Wanted }
import ./state { State }

pub spec fn saved_need(db: State, id: Str) -> Need? {
  stored = try db.needs.row(id)
  stored.read(private_rows.read_as(stored.owner))
}

// Whether it's an open need of the user's own shop.
pub spec fn is_open_to(db: State, user_id: Str, id: Str) -> Bool {
  db.needs.row(id) is some(stored)
    and access.shop_of(db, user_id) == stored.owner
    and saved_need(db, id)?.status == :open
}

pub spec fn may_ask_for(db: State, user_id: Str, id: Text, choice: Choice, length: Length) -> Bool {
  brief = saved_need(db, id)?.brief else return false
  shaft = Shaft { ..brief.search.shaft, grade: choice.grade }
  is_open_to(db, user_id, id)
    and (choice.grade == brief.search.shaft.grade or brief.search.other_grades.has(choice.grade))
    and db.requests.count_by(it => it.waiting_for, id) < 5
    and db.requests.count_by(it => it.waiting_on, (id, choice.number)) == 0
    and may_ask(db, user_id, choice, shaft, Wanted { length, purpose: brief.purpose })
}

pub spec fn waits_for(db: State, id: Str, need_id: Text) -> Bool {
  saved_request(db, id) is some(request)
    and request.status is :waiting
    and request.ask.need_id == need_id
}

// Whether one request is waiting for the need that another is for.
pub spec fn is_rival(db: State, id: Str, other_id: Str) -> Bool {
  saved_request(db, other_id) is some(other)
    and other.ask.need_id is some(need_id)
    and waits_for(db, id, need_id)
}

// What meeting or cancelling its need does to a request that was waiting for it.
pub spec fn is_withdrawn_for(
  before: State,
  after: State,
  id: Str,
  cause: Cause,
  now: Moment,
) -> Bool {
  (some(was), some(request)) =
    (saved_request(before, id), saved_request(after, id)) else return false
  after.requests.row(id)?.owner == before.requests.row(id)?.owner
    and identical(request, Request { ..was, status: :withdrawn, cause, updated_at: now })
}

// The need has taken that step, and nothing else about it has changed.
pub spec fn has_moved(before: State, after: State, id: Text, from: Status, to: Status) -> Bool {
  (some(was), some(need)) = (saved_need(before, id), saved_need(after, id)) else return false
  after.needs.row(id)?.owner == before.needs.row(id)?.owner
    and was.status == from
    and identical(need, Need { ..was, status: to })
}

// Each need is as it was, or else is open again because its piece has been called off.
pub spec fn only_reopens(before: State, after: State) -> Bool {
  every id: Text {
    identical(after.needs.row(id), before.needs.row(id))
      or (saved_need(before, id)?.status is some(:met(piece_id))
        and has_moved(before, after, id, :met(piece_id), :open)
        and saved_request(after, piece_id) is some(piece)
        and piece.status is :called_off
        and piece.ask.need_id == id)
  }
}

// If that request was a need's agreed piece, the need is open again.
pub spec fn frees_its_need(before: State, after: State, id: Text) -> Bool {
  if saved_request(before, id) is some(was)
      and was.status is :agreed
      and was.ask.need_id is some(need_id) {
    saved_need(after, need_id)?.status == :open
  }
}

// A request that's waiting, agreed or collected has a need of its own shop that says so. This reads
// the rows themselves, and doesn't rest on an index as the rules do.
pub spec fn needs_follow_requests(db: State) -> Bool {
  every id: Text {
    if saved_request(db, id) is some(request) and request.ask.need_id is some(need_id) {
      is_own = db.needs.row(need_id)?.owner == db.requests.row(id)?.owner
      match request.status {
        :waiting => is_own and saved_need(db, need_id)?.status == :open
        :agreed => is_own and saved_need(db, need_id)?.status == :met(id)
        :collected => is_own and saved_need(db, need_id)?.status == :finished(id)
        :declined | :withdrawn | :called_off => true
      }
    }
  }
}

pub proof fn starts_with_needs_in_step() { claim needs_follow_requests(State {}) }

// The harm that needs are there to prevent: once a piece is cut for one, no other is, or is waited
// for.
pub proof fn one_shaft_takes_one_piece(db: State, piece_id: Text, other_id: Text) {
  require needs_follow_requests(db) and piece_id != other_id
  claim if saved_request(db, piece_id) is some(piece)
      and saved_request(db, other_id) is some(other) {
    if piece.ask.need_id is not none
        and other.ask.need_id == piece.ask.need_id
        and piece.status is :agreed | :collected {
      other.status is :declined | :withdrawn | :called_off
    }
  }
}
