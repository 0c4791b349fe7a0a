// Who can sign in, and so whether a shop is attended, which means that one of its storekeepers can.
// Most code goes by the copy in `State.disabled`, which a query can read too.
import server/backend { Tx }
import server/rules
import ./shop_rows { Worker }
import ./state { database, State }

pub spec fn has_working_storekeeper(db: State, shop_id: Str) -> Bool {
  any id: Text {
    db.workers.row(id) == Worker { shop_id, job: :storekeeper } and db.disabled.row(id) is none
  }
}

pub fn can_sign_in(db: State, user_id: Str) -> Bool { not db.disabled.has(user_id) }

// The ids of a shop's storekeepers who can sign in.
pub fn working_storekeepers(db: State, shop_id: Str) -> List<Text> {
  var ids = storekeepers(db, shop_id)
  ids.retain(id => can_sign_in(db, id))
  ids
}

pub fn is_attended(db: State, shop_id: Str) -> Bool {
  claim result == has_working_storekeeper(db, shop_id)

  not working_storekeepers(db, shop_id).is_empty()
}

fn storekeepers(db: State, shop_id: Str) -> List<Text> {
  db.workers.all_with_key(it => it.storekeepers, shop_id).keys()
}

// ## By the accounts themselves
// The rule that a shop keeps a storekeeper who can sign in reads the accounts, and it's only tested
// that the copy agrees with them. So a change has to ask these two to be proved to keep that rule.

pub fn can_sign_in_by_account(tx: Tx, user_id: Str) -> Bool {
  tx.members.get(user_id)?.disabled != true
}

pub fn is_attended_by_accounts(db: State, tx: Tx, shop_id: Str) -> Bool {
  storekeepers(db, shop_id).any(id => can_sign_in_by_account(tx, id))
}

// ## Keeping the copy

// Call this in each change that disables or enables an account.
pub fn copy_account(edit db: State, tx: Tx, user_id: Str) {
  if can_sign_in_by_account(tx, user_id) {
    db.disabled.remove(user_id)
  } else {
    db.disabled.put(user_id, ())
  }
}

// The copy isn't saved, so it's right after a start whichever release disabled them. It needs only
// the workers, since nobody joins a shop while they're disabled.
pub fn copy_accounts_at_start() {
  database.change(rules.no_caller(), (db, tx) => {
    for id in db.workers.all().keys() { copy_account(edit db, tx, id) }
  })
}
