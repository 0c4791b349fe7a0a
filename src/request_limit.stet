// A shop may make only so many requests of another in 24 hours.
import ./state { State }

// How many requests one shop has made of another since then, however they ended.
pub fn count_since(db: State, shop_id: Str, supplier_id: Str, since: Moment) -> Int {
  sent = db.requests.all_by(it => it.sent).under((shop_id, supplier_id))
  sent.after((shop_id, supplier_id, since)).count()
}
