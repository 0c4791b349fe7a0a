// Retiring a bar that turns out, after a cut was agreed, to have been wrongly described.
import calls { Seen }
import server/backend { Now, Tx, User }
import server/private_rows { Private }
import ./access { Dealing }
import ./bar_rows { Bar }
import ./need_spec { frees_its_need, only_reopens }
import ./need_steps
import ./news_mail
import ./request_rows { Ask, Request }
import ./request_spec { is_closed_with_warning, is_untouched, may_answer, relies_on }
import ./shop_rows { Worker }
import ./state { State }
import ./warning_mail

// What the storekeeper confirms. `touched` is a count of requests.
pub data Retirement { number: Int, touched: Int }

// This is none unless the user may retire that bar.
export query preview(user: User, db: State, number: Int) -> Retirement? {
  touched = try access.touched_by_retiring(db, access.member(db, user), number)
  Retirement { number, touched }
}

export mutation retire(user: User, now: Now, edit db: State, edit tx: Tx, seen: Seen<Retirement>) {
  claim if succeeds {
    (old db).bars.row(seen.value.number) is some(was)
      and db.workers.row(user.id) == Worker { shop_id: was.shop_id, job: :storekeeper }
      and not was.is_retired
      and not was.cuts.is_empty()
      and identical(db.bars.row(seen.value.number), some(Bar { ..was, is_retired: true }))
      and db.bars.differs_only_at((old db).bars, seen.value.number)
  }

  claim if succeeds { only_reopens(old db, db) }
  claim if succeeds {
    db.requests.count_by(it => it.relying, seen.value.number) == 0
  }

  claim if succeeds {
    every id: Text {
      if relies_on(old db, id, seen.value.number) {
        is_closed_with_warning(old db, db, id)
          and may_answer(old db, user.id, id)
          and frees_its_need(old db, db, id)
      } else {
        is_untouched(old db, db, id)
      }
    }
  }

  number = seen.value.number
  bar = access.bar_to_change(db, user, number)
  touched = access.touched_by_retiring(db, access.member(db, user), number)
    else fail calls.invalid("No cut has been agreed from this bar, so just correct it.")
  seen.check_unchanged(Retirement { number, touched })

  db.bars.put(number, Bar { ..bar, is_retired: true })
  ids = db.requests.all_with_key(it => it.relying, number).keys()
  prove every id: Text { ids.has(id) == relies_on(old db, id, number) }
  for done, id in ids {
    invariant every other: Text {
      if ids[..done].has(other) {
        is_closed_with_warning(old db, db, other) and may_answer(old db, user.id, other)
      } else {
        is_untouched(old db, db, other)
      }
    }

    invariant only_reopens(old db, db)
    invariant every other in ids[..done] { frees_its_need(old db, db, other) }

    prove not ids[..done].has(id)
    Dealing { asking_shop_id, request, .. } = access.request_to_answer(db, user, id)
    closed = close(request, now)
    db.requests.put(id, Private(asking_shop_id, Request { ..closed, is_warned: true }))
    prove is_closed_with_warning(old db, db, id)
    if closed.status is :called_off and request.ask.need_id is some(need_id) {
      need_steps.move_on(edit db, need_id, :met(id), :open)
    }

    prove is_closed_with_warning(old db, db, id) and may_answer(old db, user.id, id)
    tell_asker(db, edit tx, id, request)
  }

  // The rules' proof can't get from the rows to their count.
  if db.requests.count_by(it => it.relying, number) > 0 { panic("each request has been warned") }
}

// A piece that has been collected keeps its date and its reply.
fn close(request: Request, now: Moment) -> Request {
  ended = Request { ..request, reply: "", updated_at: now }
  match request.status {
    :waiting => Request { ..ended, status: :declined }
    :agreed => Request { ..ended, status: :called_off }
    :collected => copy request
    :declined | :withdrawn | :called_off => panic("such a request doesn't rely on its bar")
  }
}

// `was` is the request as it stood before its bar was retired.
fn tell_asker(db: State, edit tx: Tx, id: Str, was: Request) {
  Ask { asker_id, bar_number, .. } = was.ask
  match was.status {
    :waiting => news_mail.tell(edit tx, asker_id, :retired_while_waiting, id, bar_number)
    :agreed => news_mail.tell(edit tx, asker_id, :retired_once_agreed, id, bar_number)
    :collected => warning_mail.tell(db, edit tx, asker_id, id, bar_number)
    :declined | :withdrawn | :called_off => panic("such a request doesn't rely on its bar")
  }
}
