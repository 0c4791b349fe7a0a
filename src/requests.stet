// Asking for a length of a bar, and answering. What was asked never changes, and a status never
// comes back, so an answer needs only the request's id to be safe from a screen that's out of date.
import calls { Seen }
import server/backend { Now, Tx, User }
import server/private_rows { Private }
import ../share/cutting { Shaft, Split, Stock }
import ../share/direction { isolated }
import ../share/grades { Grade }
import ../share/sizes { Diameter, Length, mm }
import ./access { Dealing }
import ./attendance { is_attended }
import ./bar_rows { Bar, Cut }
import ./bar_steps
import ./letter_queue { News }
import ./need_spec { is_rival, is_withdrawn_for }
import ./need_steps
import ./news_mail
import ./outlook
import ./request_limit
import ./request_rows { Ask, Purpose, Request, Status }
import ./request_spec { is_agreed, is_as_asked, is_untouched, may_agree, may_ask, saved_request }
import ./state { State }

// So code that could break the `where` on `Bar` has to go in bar_steps.stet, where it's proved.
must only panic explicitly

pub type Reply = bar_rows.Note

// What an asker relies on. The bar's length may change harmlessly, as long as it's still enough.
pub data Choice { number: Int, grade: Grade, diameter: Diameter }

pub data Wanted { length: Length, purpose: Purpose, is_urgent: Bool = false }

export mutation ask(
  user: User,
  now: Now,
  edit db: State,
  edit tx: Tx,
  seen: Seen<Choice>,
  shaft: Shaft?,
  wanted: Wanted,
) -> Text {
  claim succeeds
    == (may_ask(old db, user.id, seen.value, shaft, wanted)
      and request_limit.allows(old db, user.id, seen.value.number, now))
  claim if succeeds {
    saved_request(db, result) is some(saved) and is_as_asked(saved, seen.value, shaft, wanted)
  }

  place(access.member(db, user), now, edit db, edit tx, seen, shaft, wanted, none)
}

// Every request is made here, so one for a need follows the same rules.
pub fn place(
  viewer: access.Member,
  now: Moment,
  edit db: State,
  edit tx: Tx,
  seen: Seen<Choice>,
  shaft: Shaft?,
  wanted: Wanted,
  need_id: Text?,
) -> Text {
  Choice { number, grade, diameter } = seen.value
  bar = access.bar(db, viewer, number)
  seen.check_unchanged(Choice { number, grade: bar.grade, diameter: bar.diameter })

  Wanted { length, purpose, is_urgent } = wanted
  if shaft is some(finished) { check_covers(Stock { grade, diameter, length }, finished) }
  new_ask = Ask {
    asker_id: viewer.user_id,
    supplier_id: bar.shop_id,
    bar_number: number,
    grade,
    diameter,
    length,
    shaft,
    purpose,
    is_urgent,
    at: now,
    need_id,
  }

  _ = split_or_refuse(db, viewer, new_ask, bar)
  if not is_attended(db, bar.shop_id) {
    supplier = access.shop(db, viewer, bar.shop_id).name
    fail calls.invalid(
      "{isolated(supplier)} has no storekeeper who can sign in, so nobody could answer."
    )
  }

  request_limit.check_may_ask(db, viewer, bar.shop_id, now)
  id = tx.new_id()
  db.requests.insert(id, Private(viewer.shop_id, Request { ask: new_ask, updated_at: now }))
  tell_storekeepers(db, edit tx, id, new_ask)
  id
}

fn tell_storekeepers(db: State, edit tx: Tx, id: Str, asked: Ask) {
  news = if asked.is_urgent { News.asked_urgently } else { News.asked }
  for keeper_id in db.workers.all_with_key(it => it.storekeepers, asked.supplier_id).keys() {
    news_mail.tell(edit tx, keeper_id, news, id, asked.bar_number)
  }
}

fn tell_asker(edit tx: Tx, dealing: Dealing, news: News) {
  Ask { asker_id, bar_number, .. } = dealing.request.ask
  news_mail.tell(edit tx, asker_id, news, dealing.id, bar_number)
}

fn check_covers(piece: Stock, shaft: Shaft) {
  match cutting.shortfall(piece, shaft) {
    none => {}
    some(:too_short) =>
      fail calls.invalid("Your shaft needs at least {mm(shaft.rough_length())}.", field: "length")
    some(_) => fail calls.invalid("Your shaft can't be made from this bar.")
  }
}

fn split_or_refuse(db: State, viewer: access.Member, asked: Ask, bar: Bar) -> Split {
  match outlook.of(asked, bar, access.shop(db, viewer, bar.shop_id).saw_width) {
    :fits(split) => split
    :blocked(reason) => fail calls.invalid(reason)
  }
}

// The cut is taken off the listing now, although the bar may not be sawn until later.
export mutation agree(user: User, now: Now, edit db: State, edit tx: Tx, id: Text, reply: Reply) {
  // The rules would all hold if nothing were ever agreed.
  claim succeeds == may_agree(old db, user.id, id)
  claim if succeeds { is_agreed(old db, db, id) }

  // It withdraws the need's other waiting requests, and touches no other.
  claim if succeeds {
    every other: Text {
      if other != id and is_rival(old db, other, id) {
        is_withdrawn_for(old db, db, other, :need_met, now)
      } else {
        other == id or is_untouched(old db, db, other)
      }
    }
  }

  dealing = access.request_to_answer(db, user, id)
  check_status(dealing, :waiting)
  number = dealing.request.ask.bar_number
  bar = access.bar_to_change(db, user, number)
  Split { piece, sawn_away, remainder } =
    split_or_refuse(db, access.member(db, user), dealing.request.ask, bar)
  cut = Cut { request_id: id, piece, sawn_away, at: now }
  db.bars.put(number, bar_steps.with_cut(bar, cut, remainder))
  move_on(edit db, dealing, :agreed, reply, now)
  if dealing.request.ask.need_id is some(need_id) {
    need_steps.move_on(edit db, need_id, :open, :met(id))
    need_steps.withdraw_waiting(edit db, need_id, :need_met, now)
  }

  tell_asker(edit tx, dealing, :agreed)
}

export mutation hand_over(user: User, now: Now, edit db: State, id: Text) {
  dealing = access.request_to_answer(db, user, id)
  check_status(dealing, :agreed)
  move_on(edit db, dealing, :collected, dealing.request.reply, now)
  if dealing.request.ask.need_id is some(need_id) {
    need_steps.move_on(edit db, need_id, :met(id), :finished(id))
  }
}

// The piece may have been sawn off already, so it isn't added back to its bar.
export mutation call_off(user: User, now: Now, edit db: State, edit tx: Tx, id: Text) {
  dealing = access.request_to_answer(db, user, id)
  check_status(dealing, :agreed)
  move_on(edit db, dealing, :called_off, "", now)
  if dealing.request.ask.need_id is some(need_id) {
    need_steps.move_on(edit db, need_id, :met(id), :open)
  }

  tell_asker(edit tx, dealing, :called_off)
}

export mutation withdraw(user: User, now: Now, edit db: State, id: Text) {
  dealing = access.request_to_withdraw(db, user, id)
  check_status(dealing, :waiting)
  move_on(edit db, dealing, :withdrawn, "", now)
}

export mutation decline(user: User, now: Now, edit db: State, edit tx: Tx, id: Text, reply: Reply) {
  dealing = access.request_to_answer(db, user, id)
  check_status(dealing, :waiting)
  move_on(edit db, dealing, :declined, reply, now)
  tell_asker(edit tx, dealing, :declined)
}

fn move_on(edit db: State, dealing: Dealing, status: Status, reply: Reply, now: Moment) {
  request = Request { ..dealing.request, status, reply, updated_at: now }
  db.requests.put(dealing.id, Private(dealing.asking_shop_id, request))
}

fn check_status(dealing: Dealing, expected: Status) {
  status = dealing.request.status
  if status != expected { fail calls.invalid(what_happened(status)) }
}

table what_happened(status: Status) -> Str {
  :waiting    => "That request hasn't been agreed yet."
  :agreed     => "That request has already been agreed."
  :declined   => "That request has already been declined."
  :withdrawn  => "That request has been withdrawn."
  :collected  => "That piece has already been collected."
  :called_off => "That request has been called off."
}
