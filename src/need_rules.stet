// The rules about needs. `State.rules` applies each to every need that a change touches.
import server/saved_state { Tx }
import ./need_rows { Need }
import ./request_rules { works_at }
import ./state { State }

// A new need is open, is in the name of whoever saves it, and is within its shop's limit.
pub fn is_honest_save(before: State, after: State, tx: Tx, shop_id: Str, need: Need) -> Bool {
  need.status is :open
    and need.brief.saver_id == tx.user_id
    and works_at(before, tx.user_id, shop_id)
    and after.needs.count_by(it => it.live, shop_id) <= 30
}

pub fn is_fair_step(before: State, tx: Tx, shop_id: Str, was: Need, need: Need) -> Bool {
  if need.brief != was.brief { return false }
  match (was.status, need.status) {
    (:open, :cancelled) => works_at(before, tx.user_id, shop_id)
    else => false
  }
}
