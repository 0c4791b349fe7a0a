// The rules about needs and their requests. `State.rules` applies each to every change.
import server/saved_state { Tx }
import ../share/cutting { Shaft }
import ./changed_rows { Change, all_needs, all_requests, need_in, request_in }
import ./need_rows { Need }
import ./request_rows { Ask, Request }
import ./request_rules { works_at }
import ./state { State }

pub fn apply(before: State, after: State, edit tx: Tx) {
  need_steps_are_fair = tx.keeps_rule(
    "a need is saved by its shop, and takes only its own steps",
    all_needs(before, after, it => is_fair_step(before, after, tx, it)),
  )
  proved require need_steps_are_fair

  only_open_needs_wait = tx.keeps_rule(
    "a need that's met or cancelled leaves no request waiting",
    all_needs(before, after, it => leaves_none_waiting(after, it)),
  )
  proved require only_open_needs_wait

  needs_follow_their_pieces = tx.keeps_rule(
    "a need has one piece at most, and follows it",
    all_requests(before, after, it => is_in_step_with_its_need(after, it)),
  )
  proved require needs_follow_their_pieces

  requests_suit_their_needs = tx.keeps_rule(
    "a request suits its shop's need, which has few waiting",
    all_requests(before, after, it => suits_its_need(after, it)),
  )
  proved require requests_suit_their_needs
}

fn is_fair_step(before: State, after: State, tx: Tx, change: Change<Need>) -> Bool {
  need = change.row
  was = change.was else return is_honest_save(before, after, tx, change.shop_id, need)
  if need.brief != was.brief { return false }

  // A need that's open again names no piece, so this goes by the one that it named until now.
  piece = piece_of(after, change.id, if need.status is :open { was } else { need })
  match (was.status, need.status) {
    (:open, :cancelled) => works_at(before, tx.user_id, change.shop_id)
    (:open, :met(_)) => piece?.status == :agreed
    (:met(_), :open) => piece?.status == :called_off
    (:met(agreed), :finished(collected)) => agreed == collected and piece?.status == :collected
    else => false
  }
}

// A new need is open, is in the name of whoever saves it, and is within its shop's limit.
fn is_honest_save(before: State, after: State, tx: Tx, shop_id: Str, need: Need) -> Bool {
  need.status is :open
    and need.brief.saver_id == tx.user_id
    and works_at(before, tx.user_id, shop_id)
    and after.needs.count_by(it => it.live, shop_id) <= 30
}

// The request that a need's status names, if it's really one of that need's.
fn piece_of(db: State, need_id: Str, need: Need) -> Request? {
  request = try request_in(db, try need.status.request_id())
  if request.ask.need_id == need_id { request } else { none }
}

fn leaves_none_waiting(after: State, change: Change<Need>) -> Bool {
  was = change.was else return true
  was.status is not :open or after.requests.count_by(it => it.waiting_for, change.id) == 0
}

// The other half of `is_fair_step`. It tests each request whose status is new.
fn is_in_step_with_its_need(after: State, change: Change<Request>) -> Bool {
  request = change.row
  need_id = request.ask.need_id else return true
  if change.was is some(was) and was.status == request.status { return true }
  need = need_in(after, need_id)
  match request.status {
    :waiting => need?.status == :open
    :agreed => need?.status == :met(change.id)
    :collected => need?.status == :finished(change.id)
    :called_off => need?.status == :open
    :declined | :withdrawn => true
  }
}

fn suits_its_need(after: State, change: Change<Request>) -> Bool {
  if not change.is_new() { return true }
  ask = change.row.ask
  need_id = ask.need_id else return true
  need = need_in(after, need_id) else return false
  after.needs.get(need_id)?.owner == change.shop_id
    and is_asked_as_needed(ask, need)
    and has_few_waiting(after, need_id, ask.bar_number)
}

// This doesn't call `Search.shaft_from`, or a slip there would change the rule too.
fn is_asked_as_needed(ask: Ask, need: Need) -> Bool {
  (shaft, other_grades) = (need.brief.search.shaft, need.brief.search.other_grades)
  (ask.grade == shaft.grade or other_grades.has(ask.grade))
    and ask.diameter >= shaft.diameter + shaft.turning_allowance
    and ask.length >= shaft.length + shaft.cutting_allowance
    and ask.shaft == Shaft { ..shaft, grade: ask.grade }
    and ask.purpose == need.brief.purpose
    and ask.is_urgent == need.brief.is_urgent
}

fn has_few_waiting(after: State, need_id: Text, bar_number: Int) -> Bool {
  after.requests.count_by(it => it.waiting_for, need_id) <= 5
    and after.requests.count_by(it => it.waiting_on, (need_id, bar_number)) <= 1
}
