// Whether a shop has a storekeeper who can sign in.
import server/backend { Tx }
import server/rules
import ./shop_rows { Worker }
import ./state { database, State }

pub spec fn has_working_storekeeper(db: State, shop_id: Str) -> Bool {
  any id: Text {
    db.workers.row(id) == Worker { shop_id, job: :storekeeper } and db.disabled.row(id) is none
  }
}

pub fn is_attended(db: State, shop_id: Str) -> Bool {
  claim result == has_working_storekeeper(db, shop_id)

  db.workers.all_with_key(it => it.storekeepers, shop_id).keys().any(id => not db.disabled.has(id))
}

// Call this in each change that disables or enables an account.
pub fn copy_account(edit db: State, tx: Tx, user_id: Str) {
  if tx.members.get(user_id)?.disabled == true {
    db.disabled.put(user_id, ())
  } else {
    db.disabled.remove(user_id)
  }
}

// The copy isn't saved, so it's right after a start whichever release disabled them. It needs only
// the workers, since nobody joins a shop while they're disabled.
pub fn copy_accounts_at_start() {
  database.change(rules.no_caller(), (db, tx) => {
    for id in db.workers.all().keys() { copy_account(edit db, tx, id) }
  })
}
