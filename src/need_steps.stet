// What becomes of a need and its other requests as one of them is answered. That's done in a
// supplier's change, and a supplier may see neither, so nothing here returns what it reads.
import server/private_rows { Private }
import ./need_rows { Need, Status }
import ./request_rows { Cause, Request }
import ./state { State }

// Call this once a request has been saved with a new status.
pub fn follow(edit db: State, request_id: Text, request: Request) {
  need_id = request.ask.need_id else return
  match request.status {
    :agreed => {
      move_on(edit db, need_id, :open, :met(request_id))
      withdraw_waiting(edit db, need_id, :need_met, request.updated_at)
    }
    :called_off => move_on(edit db, need_id, :met(request_id), :open)
    :collected => move_on(edit db, need_id, :met(request_id), :finished(request_id))
    :waiting | :declined | :withdrawn => {}
  }
}

pub fn cancel(edit db: State, need_id: Text, now: Moment) {
  move_on(edit db, need_id, :open, :cancelled)
  withdraw_waiting(edit db, need_id, :need_cancelled, now)
}

pub fn move_on(edit db: State, need_id: Text, was: Status, status: Status) {
  stored = db.needs.get(need_id) else panic("a request's need is never removed")
  need = stored.read(private_rows.read_as(stored.owner)) else panic("it's read as its owner")
  if need.status != was { panic("a need keeps in step with its requests") }
  db.needs.put(need_id, Private(stored.owner, Need { ..need, status }))
}

// Nobody is mailed, as with any withdrawal.
pub fn withdraw_waiting(edit db: State, need_id: Text, cause: Cause, now: Moment) {
  for id in db.requests.all_with_key(it => it.waiting_for, need_id).keys() {
    stored = db.requests.get(id) else panic("it's in the index")
    request = stored.read(private_rows.read_as(stored.owner)) else panic("it's read as its owner")
    withdrawn = Request { ..request, status: :withdrawn, cause, updated_at: now }
    db.requests.put(id, Private(stored.owner, withdrawn))
  }

  // The rules' proof can't get from the rows to their count.
  if db.requests.count_by(it => it.waiting_for, need_id) > 0 { panic("each has been withdrawn") }
}
