// The rules about requests. `State.rules` applies each to every change.
import server/saved_state { Tx }
import ../share/sizes { Stretch }
import ./changed_rows { Change, all_requests, need_in, request_in }
import ./request_limit
import ./request_rows { Request }
import ./shop_rules { has_one_who_can_sign_in, is_storekeeper }
import ./state { State }

pub fn apply(before: State, after: State, edit tx: Tx) {
  steps_are_fair = tx.keeps_rule(
    "each side of a request takes only its own steps",
    all_requests(before, after, it => is_fair_step(before, after, tx, it)),
  )
  proved require steps_are_fair

  tx.guard_rule(
    "a new request has a storekeeper who can sign in to answer it",
    all_requests(before, after, it => can_be_answered(after, tx, it)),
  )

  no_shop_is_flooded = tx.keeps_rule(
    "no shop gets over 50 requests from another in a day",
    all_requests(before, after, it => is_within_limit(before, after, tx, it)),
  )
  proved require no_shop_is_flooded

  no_metal_is_granted_twice = tx.keeps_rule(
    "no two requests are granted the same metal",
    all_requests(before, after, it => gets_its_own_cut(before, after, it)),
  )
  proved require no_metal_is_granted_twice

  remainders_stay_listed = tx.keeps_rule(
    "an agreed request leaves its remainder listed",
    all_requests(before, after, it => leaves_its_remainder(before, after, it)),
  )
  proved require remainders_stay_listed

  only_agreeing_cuts = tx.keeps_rule(
    "a bar is cut only by agreeing to a request for it",
    each_new_cut_is_agreed(before, after),
  )
  proved require only_agreeing_cuts

  only_cuts_take_metal = tx.keeps_rule(
    "a request changes its bar's length only by a cut",
    all_requests(before, after, it => holds_no_metal(before, after, it.row)),
  )
  proved require only_cuts_take_metal

  retiring_warns_askers = tx.keeps_rule(
    "a retired bar's requests are closed, with a warning",
    all_requests(before, after, it => heeds_retirement(before, after, it)),
  )
  proved require retiring_warns_askers
}

pub fn works_at(db: State, user_id: Str, shop_id: Str) -> Bool {
  db.workers.get(user_id) is some(worker)
    and worker.shop_id == shop_id
    and worker.job is not :applicant
}

fn is_fair_step(before: State, after: State, tx: Tx, change: Change<Request>) -> Bool {
  request = change.row
  was = change.was else return is_honest_ask(before, tx, change.shop_id, request)
  if request.ask != was.ask { return false }
  match (was.status, request.status) {
    (:waiting, :withdrawn) =>
      works_at(before, tx.user_id, change.shop_id) or has_need_just_met(before, after, request)
    (:waiting, :agreed | :declined) | (:agreed, :collected | :called_off) =>
      is_storekeeper(before, tx.user_id, was.ask.supplier_id)
    (:collected, :collected) => is_storekeeper(before, tx.user_id, was.ask.supplier_id)
      and request == Request { ..was, is_warned: true }
    else => false
  }
}

// A new request waits, is in the name of whoever makes it, and goes to the shop that has the bar.
fn is_honest_ask(before: State, tx: Tx, shop_id: Str, request: Request) -> Bool {
  request.status is :waiting
    and request.ask.asker_id == tx.user_id
    and works_at(before, tx.user_id, shop_id)
    and before.bars.get(request.ask.bar_number)?.shop_id == request.ask.supplier_id
}

fn has_need_just_met(before: State, after: State, request: Request) -> Bool {
  need_id = request.ask.need_id else return false
  need_in(before, need_id)?.status == :open and need_in(after, need_id)?.status is some(:met(_))
}

fn can_be_answered(after: State, tx: Tx, change: Change<Request>) -> Bool {
  not change.is_new() or has_one_who_can_sign_in(after, tx, change.row.ask.supplier_id)
}

// A new request has the true time, so that it counts for as long as it should.
fn is_within_limit(before: State, after: State, tx: Tx, change: Change<Request>) -> Bool {
  if not change.is_new() { return true }
  ask = change.row.ask
  earlier = request_limit.count_since(before, change.shop_id, ask.supplier_id, tx.now - 24h)
  added = after.requests.size() - before.requests.size()
  ask.at == tx.now and (change.shop_id == ask.supplier_id or earlier <= 50 - added)
}

fn is_agreement(change: Change<Request>) -> Bool {
  change.was is some(was) and was.status is not :agreed and change.row.status is :agreed
}

// The change that agrees to a request has to add a cut in that request's name, so no two requests
// can share one. `Bar` keeps the cuts within the metal that there was.
fn gets_its_own_cut(before: State, after: State, change: Change<Request>) -> Bool {
  if not is_agreement(change) { return true }
  ask = change.row.ask
  old_bar = before.bars.get(ask.bar_number) else return false
  bar = after.bars.get(ask.bar_number) else return false
  cut = bar.cuts.last() else return false
  bar.cuts.size > old_bar.cuts.size
    and cut.request_id == change.id
    and cut.piece >= ask.length
    and (cut.piece == ask.length or cut.piece == old_bar.length)
    and bar.grade == ask.grade
    and bar.diameter == ask.diameter
}

// A bar goes whole only if it has no room for the blade. This doesn't call `cutting.split`, or a
// slip there would change the rule too.
fn leaves_its_remainder(before: State, after: State, change: Change<Request>) -> Bool {
  if not is_agreement(change) { return true }
  ask = change.row.ask
  old_bar = before.bars.get(ask.bar_number) else return false
  bar = after.bars.get(ask.bar_number) else return false
  owner = before.shops.get(old_bar.shop_id) else return false
  cut = bar.cuts.last() else return false
  if old_bar.is_held_back or bar.is_held_back { return false }
  remainder = old_bar.length - ask.length - owner.saw_width
  if remainder < 0 { return cut.piece == old_bar.length }
  cut.piece == ask.length and bar.length == remainder
}

// The other half of `gets_its_own_cut`. `bar_rules.metal_is_accounted_for` lets a change add one
// cut to a bar at most, so this tests the last.
fn each_new_cut_is_agreed(before: State, after: State) -> Bool {
  after.bars.all_changes(before.bars, (number, old_bar, new_bar) => {
    (some(earlier), some(bar)) = (old_bar, new_bar) else return true
    if bar.cuts.size == earlier.cuts.size { return true }
    cut = bar.cuts.last() else return false
    was = request_in(before, cut.request_id) else return false
    request = request_in(after, cut.request_id) else return false
    was.status is :waiting and request.status is :agreed and request.ask.bar_number == number
  })
}

// A storekeeper may correct a bar's length, but no step of a request does, except by a cut.
fn holds_no_metal(before: State, after: State, request: Request) -> Bool {
  (old_length, old_cuts) = length_and_cuts(before, request.ask.bar_number) else return true
  (length, cuts) = length_and_cuts(after, request.ask.bar_number) else return false
  length == old_length or cuts > old_cuts
}

// `get` would copy all of a bar's cuts for each request that retiring it touches.
fn length_and_cuts(db: State, number: Int) -> (Stretch, Int)? {
  db.bars.read(number, bar => (bar.length, Int(bar.cuts.size)))
}

fn is_retired(db: State, number: Int) -> Bool {
  db.bars.read(number, bar => bar.is_retired) == true
}

// The other half of `bar_rules.retirement_is_final`. No request for a retired bar is open. One that
// changes as its bar is retired gets the warning, for good, and no other does.
fn heeds_retirement(before: State, after: State, change: Change<Request>) -> Bool {
  request = change.row
  was_warned = change.was is some(was) and was.is_warned
  number = request.ask.bar_number
  if request.status is :waiting | :agreed and is_retired(after, number) { return false }
  request.is_warned
    == (was_warned or (is_retired(after, number) and not is_retired(before, number)))
}
