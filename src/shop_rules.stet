// The rules about shops and their people. `State.rules` applies each to every change.
import server/saved_state { Tx }
import ./roles { Role }
import ./shop_rows { Worker }
import ./staff_mail
import ./state { State }

pub fn apply(before: State, after: State, edit tx: Tx) {
  only_keepers_edit_shops =
    tx.keeps_rule("only its storekeeper changes a shop", only_storekeepers_edit(before, after, tx))
  proved require only_keepers_edit_shops

  tx.guard_rule(
    "no shop takes a name that looks like another's",
    new_names_stand_apart(before, after),
  )

  nobody_is_self_promoted = tx.keeps_rule(
    "nobody lets themselves in or promotes themselves",
    nobody_promotes_themselves(before, after, tx),
  )
  proved require nobody_is_self_promoted

  only_managers_change_people = tx.keeps_rule(
    "only a storekeeper or staff changes a shop's people",
    only_managers_change_others(before, after, tx),
  )
  proved require only_managers_change_people

  tx.guard_rule(
    "staff don't change another shop's people without mail to that shop",
    staff_tell_the_shop(before, after, tx),
  )

  shops_keep_a_storekeeper =
    tx.keeps_rule("a shop always has a storekeeper", each_has_a_storekeeper(before, after))
  proved require shops_keep_a_storekeeper

  shops_stay_attended = tx.keeps_rule(
    "a shop's last storekeeper who can sign in keeps that job",
    keeps_one_who_can_sign_in(before, after, tx),
  )
  proved require shops_stay_attended
}

pub fn is_storekeeper(db: State, user_id: Str, shop_id: Str) -> Bool {
  db.workers.get(user_id) == Worker { shop_id, job: :storekeeper }
}

fn is_unused(db: State, shop_id: Str) -> Bool {
  db.workers.count_by(it => it.shop, shop_id) == 0
    and db.bars.count_by(it => it.shop, shop_id) == 0
    and db.requests.count_by(it => it.open, shop_id) == 0
    and db.requests.count_by(it => it.closed, shop_id) == 0
}

fn only_storekeepers_edit(before: State, after: State, tx: Tx) -> Bool {
  after.shops.all_changes(before.shops, (id, old_shop, new_shop) => {
    if new_shop is none and not is_unused(after, id) { return false }
    old_shop is none or is_storekeeper(before, tx.user_id, id)
  })
}

fn new_names_stand_apart(before: State, after: State) -> Bool {
  after.shops.all_new_values(
    before.shops,
    shop => shop.name,
    name => after.shops.count_by(it => it.look, shop_rows.look_of(name)) == 1,
  )
}

fn nobody_promotes_themselves(before: State, after: State, tx: Tx) -> Bool {
  after.workers.all_changes(before.workers, (id, _, new_worker) => {
    worker = new_worker else return true
    is_founder = not before.shops.has(worker.shop_id)
    id != tx.user_id
      or worker.job is :applicant
      or is_founder
      or is_storekeeper(before, id, worker.shop_id)
  })
}

// A manager can't put someone in a shop either, since that person has to ask first.
fn only_managers_change_others(before: State, after: State, tx: Tx) -> Bool {
  after.workers.all_changes(before.workers, (id, old_worker, new_worker) => {
    if id == tx.user_id { return true }
    was = old_worker else return false
    if new_worker is some(worker) and worker.shop_id != was.shop_id { return false }
    is_storekeeper(before, tx.user_id, was.shop_id) or tx.role >= Role.staff.rank()
  })
}

fn staff_tell_the_shop(before: State, after: State, tx: Tx) -> Bool {
  if tx.role < Role.staff.rank() { return true }
  after.workers.all_changes(before.workers, (id, old_worker, _) => {
    was = old_worker else return true
    if id == tx.user_id or is_storekeeper(before, tx.user_id, was.shop_id) { return true }
    crew = before.workers.all_with_key(it => it.shop, was.shop_id).to_list()
    crew.all(((user_id, it)) => it.job is :applicant or staff_mail.is_queued_for(tx, user_id))
  })
}

fn each_has_a_storekeeper(before: State, after: State) -> Bool {
  starts_with_one = after.shops.all_changes(before.shops, (id, old_shop, _) => {
    old_shop is not none or after.workers.count_by(it => it.storekeepers, id) > 0
  })

  keeps_one = after.workers.all_old_rows(before.workers, was => {
    was.job is not :storekeeper
      or not after.shops.has(was.shop_id)
      or after.workers.count_by(it => it.storekeepers, was.shop_id) > 0
  })

  starts_with_one and keeps_one
}

fn is_disabled(tx: Tx, user_id: Str) -> Bool { tx.members.get(user_id)?.disabled == true }

// This goes by the accounts themselves, and not by the copy in `State.disabled`. It doesn't call
// attendance.stet, or a slip there would change the rule too.
pub fn has_one_who_can_sign_in(db: State, tx: Tx, shop_id: Str) -> Bool {
  keepers = db.workers.all_with_key(it => it.storekeepers, shop_id).keys()
  keepers.any(keeper => not is_disabled(tx, keeper))
}

// Staff can still disable a shop's last storekeeper, which changes no worker.
fn keeps_one_who_can_sign_in(before: State, after: State, tx: Tx) -> Bool {
  after.workers.all_changes(before.workers, (id, old_worker, _) => {
    was = old_worker else return true
    if was.job is not :storekeeper or is_disabled(tx, id) { return true }
    not after.shops.has(was.shop_id) or has_one_who_can_sign_in(after, tx, was.shop_id)
  })
}

pub spec fn bars_have_shops(db: State) -> Bool {
  every number: Int {
    if db.bars.row(number) is some(bar) { db.shops.row(bar.shop_id) is not none }
  }
}

pub spec fn workers_have_shops(db: State) -> Bool {
  every id: Text {
    if db.workers.row(id) is some(worker) { db.shops.row(worker.shop_id) is not none }
  }
}

pub spec fn all_have_shops(db: State) -> Bool { bars_have_shops(db) and workers_have_shops(db) }

// `State.invariants` applies this one, which keeps `all_have_shops` true.
pub fn leaves_no_orphans(before: State, after: State) -> Bool {
  after.bars.all_new_values(before.bars, bar => bar.shop_id, id => after.shops.has(id))
    and after.workers.all_new_values(before.workers, it => it.shop_id, id => after.shops.has(id))
    and after.shops.all_changes(
      before.shops,
      (id, _, shop) => shop is not none or is_unused(after, id),
    )
}
