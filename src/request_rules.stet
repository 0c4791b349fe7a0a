// The rules about requests. `State.rules` applies each to every request that a change touches.
import server/saved_state { Tx }
import ../share/sizes { Stretch }
import ./request_limit
import ./request_rows { Request }
import ./shop_rules { is_storekeeper }
import ./state { State }

pub fn works_at(db: State, user_id: Str, shop_id: Str) -> Bool {
  db.workers.get(user_id) is some(worker)
    and worker.shop_id == shop_id
    and worker.job is not :applicant
}

// A new request waits, is in the name of whoever makes it, and goes to the shop that has the bar.
pub fn is_honest_ask(before: State, tx: Tx, shop_id: Str, request: Request) -> Bool {
  request.status is :waiting
    and request.ask.asker_id == tx.user_id
    and works_at(before, tx.user_id, shop_id)
    and before.bars.get(request.ask.bar_number)?.shop_id == request.ask.supplier_id
}

// A new request has the true time, so that it counts for as long as it should.
pub fn is_within_limit(
  before: State,
  after: State,
  tx: Tx,
  shop_id: Str,
  request: Request,
) -> Bool {
  supplier_id = request.ask.supplier_id
  earlier = request_limit.count_since(before, shop_id, supplier_id, tx.now - 24h)
  added = after.requests.size() - before.requests.size()
  request.ask.at == tx.now and (shop_id == supplier_id or earlier <= 50 - added)
}

// `is_need_met` says that this change has met the request's need.
pub fn is_fair_step(
  before: State,
  tx: Tx,
  shop_id: Str,
  was: Request,
  request: Request,
  is_need_met: Bool,
) -> Bool {
  if request.ask != was.ask { return false }
  match (was.status, request.status) {
    (:waiting, :withdrawn) => works_at(before, tx.user_id, shop_id) or is_need_met
    (:waiting, :agreed | :declined) | (:agreed, :collected | :called_off) =>
      is_storekeeper(before, tx.user_id, was.ask.supplier_id)
    (:collected, :collected) => is_storekeeper(before, tx.user_id, was.ask.supplier_id)
      and request == Request { ..was, is_warned: true }
    else => false
  }
}

// The change that agrees to a request has to add a cut in that request's name, so no two requests
// can share one. `Bar` keeps the cuts within the metal that there was.
pub fn gets_its_own_cut(
  before: State,
  after: State,
  id: Str,
  was: Request,
  request: Request,
) -> Bool {
  if was.status is :agreed or request.status is not :agreed { return true }
  ask = request.ask
  old_bar = before.bars.get(ask.bar_number) else return false
  bar = after.bars.get(ask.bar_number) else return false
  cut = bar.cuts.last() else return false
  bar.cuts.size > old_bar.cuts.size
    and cut.request_id == id
    and cut.piece >= ask.length
    and (cut.piece == ask.length or cut.piece == old_bar.length)
    and bar.grade == ask.grade
    and bar.diameter == ask.diameter
}

// A bar goes whole only if it has no room for the blade. This doesn't call `cutting.split`, or a
// slip there would change the rule too.
pub fn leaves_its_remainder(before: State, after: State, was: Request, request: Request) -> Bool {
  if was.status is :agreed or request.status is not :agreed { return true }
  old_bar = before.bars.get(request.ask.bar_number) else return false
  bar = after.bars.get(request.ask.bar_number) else return false
  owner = before.shops.get(old_bar.shop_id) else return false
  cut = bar.cuts.last() else return false
  if old_bar.is_held_back or bar.is_held_back { return false }
  remainder = old_bar.length - request.ask.length - owner.saw_width
  if remainder < 0 { return cut.piece == old_bar.length }
  cut.piece == request.ask.length and bar.length == remainder
}

// The other half of `gets_its_own_cut`. It's given the request that a bar's new cut names.
pub fn is_agreed_with_cut(bar_number: Int, was: Request, request: Request) -> Bool {
  was.status is :waiting and request.status is :agreed and request.ask.bar_number == bar_number
}

// A storekeeper may correct a bar's length, but no step of a request does, except by a cut.
pub fn holds_no_metal(before: State, after: State, request: Request) -> Bool {
  (old_length, old_cuts) = length_and_cuts(before, request.ask.bar_number) else return true
  (length, cuts) = length_and_cuts(after, request.ask.bar_number) else return false
  length == old_length or cuts > old_cuts
}

// `get` would copy all of a bar's cuts for each request that retiring it touches.
fn length_and_cuts(db: State, number: Int) -> (Stretch, Int)? {
  db.bars.read(number, bar => (bar.length, Int(bar.cuts.size)))
}

fn is_retired(db: State, number: Int) -> Bool {
  db.bars.read(number, bar => bar.is_retired) == true
}

// The other half of `retirement_is_final`. No request for a retired bar is open. One that changes
// as its bar is retired gets the warning, for good, and no other does.
pub fn heeds_retirement(before: State, after: State, was_warned: Bool, request: Request) -> Bool {
  number = request.ask.bar_number
  if request.status is :waiting | :agreed and is_retired(after, number) { return false }
  request.is_warned
    == (was_warned or (is_retired(after, number) and not is_retired(before, number)))
}
