// The rules about bars. `State.rules` applies each to every change.
import server/saved_state { Tx }
import ./shop_rules { is_storekeeper }
import ./state { State }

// Nobody can delete a bar, or move it to another shop.
pub fn only_storekeepers_edit(before: State, after: State, tx: Tx) -> Bool {
  after.bars.all_changes(before.bars, (_, old_bar, new_bar) => {
    bar = new_bar else return false
    if old_bar is some(was) and was.shop_id != bar.shop_id { return false }
    is_storekeeper(before, tx.user_id, bar.shop_id)
  })
}
