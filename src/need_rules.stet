// The rules about needs. `State.rules` applies each to every need, or request for one, that a
// change touches.
import server/saved_state { Tx }
import ../share/cutting { Shaft }
import ./need_rows { Need }
import ./request_rows { Ask, Request }
import ./request_rules { works_at }
import ./state { State }

// A new need is open, is in the name of whoever saves it, and is within its shop's limit.
pub fn is_honest_save(before: State, after: State, tx: Tx, shop_id: Str, need: Need) -> Bool {
  need.status is :open
    and need.brief.saver_id == tx.user_id
    and works_at(before, tx.user_id, shop_id)
    and after.needs.count_by(it => it.live, shop_id) <= 30
}

// `piece` is the request that the need names, or named until this change, as it's saved now.
pub fn is_fair_step(
  before: State,
  tx: Tx,
  shop_id: Str,
  was: Need,
  need: Need,
  piece: Request?,
) -> Bool {
  if need.brief != was.brief { return false }
  match (was.status, need.status) {
    (:open, :cancelled) => works_at(before, tx.user_id, shop_id)
    (:open, :met(_)) => piece?.status == :agreed
    (:met(_), :open) => piece?.status == :called_off
    (:met(agreed), :finished(collected)) => agreed == collected and piece?.status == :collected
    else => false
  }
}

// The other half of `is_fair_step`. It's given a request whose status is new, and its need as it is
// now.
pub fn is_in_step(id: Text, request: Request, need: Need?) -> Bool {
  match request.status {
    :waiting => need?.status == :open
    :agreed => need?.status == :met(id)
    :collected => need?.status == :finished(id)
    :called_off => need?.status == :open
    :declined | :withdrawn => true
  }
}

// This doesn't call `Search.shaft_from`, or a slip there would change the rule too.
pub fn is_asked_as_needed(ask: Ask, need: Need) -> Bool {
  (shaft, other_grades) = (need.brief.search.shaft, need.brief.search.other_grades)
  (ask.grade == shaft.grade or other_grades.has(ask.grade))
    and ask.diameter >= shaft.diameter + shaft.turning_allowance
    and ask.length >= shaft.length + shaft.cutting_allowance
    and ask.shaft == Shaft { ..shaft, grade: ask.grade }
    and ask.purpose == need.brief.purpose
    and ask.is_urgent == need.brief.is_urgent
}

pub fn has_few_waiting(after: State, need_id: Text, bar_number: Int) -> Bool {
  after.requests.count_by(it => it.waiting_for, need_id) <= 5
    and after.requests.count_by(it => it.waiting_on, (need_id, bar_number)) <= 1
}
