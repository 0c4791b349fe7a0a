// The rules about bars. `State.rules` applies each to every change.
import server/saved_state { Tx }
import ./bar_rows { Bar }
import ./shop_rules { is_storekeeper }
import ./state { State }

pub fn apply(before: State, after: State, edit tx: Tx) {
  only_keepers_edit_bars = tx.keeps_rule(
    "only its shop's storekeeper lists or changes a bar",
    only_storekeepers_edit(before, after, tx),
  )
  proved require only_keepers_edit_bars

  cuts_add_up = tx.keeps_rule(
    "a cut takes its piece and the saw's width, and is never undone",
    metal_is_accounted_for(before, after),
  )
  proved require cuts_add_up

  retired_bars_stay_so = tx.keeps_rule(
    "a bar is retired for good, and leaves nobody relying on it",
    retirement_is_final(before, after),
  )
  proved require retired_bars_stay_so
}

// Nobody can delete a bar, or move it to another shop.
fn only_storekeepers_edit(before: State, after: State, tx: Tx) -> Bool {
  after.bars.all_changes(before.bars, (_, old_bar, new_bar) => {
    bar = new_bar else return false
    if old_bar is some(was) and was.shop_id != bar.shop_id { return false }
    is_storekeeper(before, tx.user_id, bar.shop_id)
  })
}

fn metal_is_accounted_for(before: State, after: State) -> Bool {
  after.bars.all_changes(before.bars, (_, old_bar, new_bar) => {
    bar = new_bar else return false
    was = old_bar else return bar.cuts.is_empty()
    if was.cuts.is_empty() and bar.cuts.is_empty() { return true }
    is_same_steel(was, bar)
      and if bar.cuts == was.cuts {
        bar.length <= was.length
      } else {
        has_one_more_cut(before, was, bar)
      }
  })
}

fn is_same_steel(was: Bar, bar: Bar) -> Bool {
  bar.grade == was.grade and bar.diameter == was.diameter and bar.uncut_length == was.uncut_length
}

fn has_one_more_cut(before: State, was: Bar, bar: Bar) -> Bool {
  cut = bar.cuts.last() else return false
  is_whole_bar = cut.piece == was.length
  bar.cuts[..bar.cuts.size - 1] == was.cuts
    and bar.length == was.length - cut.piece - cut.sawn_away
    and (is_whole_bar or before.shops.get(was.shop_id)?.saw_width.units == cut.sawn_away.units)
}

// Only a bar that has a cut is retired, and only once nobody is left relying on it.
fn retirement_is_final(before: State, after: State) -> Bool {
  after.bars.all_changes(before.bars, (number, old_bar, new_bar) => {
    if old_bar?.is_retired == true { return false }
    if new_bar?.is_retired != true { return true }
    (some(was), some(bar)) = (old_bar, new_bar) else return false
    not was.cuts.is_empty()
      and bar.cuts.size == was.cuts.size
      and after.requests.count_by(it => it.relying, number) == 0
  })
}
