// Whether a shop has a storekeeper who can sign in.
import ./shop_rows { Worker }
import ./state { State }

pub spec fn has_working_storekeeper(db: State, shop_id: Str) -> Bool {
  any id: Text {
    db.workers.row(id) == Worker { shop_id, job: :storekeeper } and db.disabled.row(id) is none
  }
}
