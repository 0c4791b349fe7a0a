// What becomes of a need and its other requests as one of them is answered. That's done in a
// supplier's change, and a supplier may see neither, so nothing here returns what it reads.
import server/private_rows { Private }
import ./need_rows { Need, Status }
import ./need_spec { has_moved, is_withdrawn_for, waits_for }
import ./request_rows { Cause, Request }
import ./request_spec { is_untouched }
import ./state { State }

pub fn move_on(edit db: State, need_id: Text, was: Status, status: Status) {
  claim has_moved(old db, db, need_id, was, status)
  claim db.needs.differs_only_at((old db).needs, need_id)

  stored = db.needs.get(need_id) else panic("a request's need is never removed")
  need = stored.read(private_rows.read_as(stored.owner)) else panic("it's read as its owner")
  if need.status != was { panic("a need keeps in step with its requests") }
  db.needs.put(need_id, Private(stored.owner, Need { ..need, status }))
}

// Nobody is mailed, as with any withdrawal.
pub fn withdraw_waiting(edit db: State, need_id: Text, cause: Cause, now: Moment) {
  claim every id: Text {
    if waits_for(old db, id, need_id) {
      is_withdrawn_for(old db, db, id, cause, now)
        and db.requests.row(id)?.owner == db.needs.row(need_id)?.owner
    } else {
      is_untouched(old db, db, id)
    }
  }

  claim db.requests.count_by(it => it.waiting_for, need_id) == 0

  shop_id = db.needs.get(need_id)?.owner else panic("a request's need is never removed")
  ids = db.requests.all_with_key(it => it.waiting_for, need_id).keys()
  prove every id: Text { ids.has(id) == waits_for(old db, id, need_id) }
  for done, id in ids {
    invariant every other: Text {
      if ids[..done].has(other) {
        is_withdrawn_for(old db, db, other, cause, now) and db.requests.row(other)?.owner == shop_id
      } else {
        is_untouched(old db, db, other)
      }
    }

    prove not ids[..done].has(id)
    stored = db.requests.get(id) else panic("it's in the index")
    request =
      stored.read(private_rows.read_as(shop_id)) else panic("only its own shop asks for a need")
    withdrawn = Request { ..request, status: :withdrawn, cause, updated_at: now }
    db.requests.put(id, Private(shop_id, withdrawn))
    prove is_withdrawn_for(old db, db, id, cause, now)
  }

  // The rules' proof can't get from the rows to their count.
  if db.requests.count_by(it => it.waiting_for, need_id) > 0 { panic("each has been withdrawn") }
}
