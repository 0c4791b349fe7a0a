// A shop may make only so many requests of another in 24 hours.
import calls
import ../share/direction { isolated }
import ./access { Member }
import ./state { State }

const most_requests = 50
const period = 24h

// How many requests one shop has made of another since then, however they ended.
pub fn count_since(db: State, shop_id: Str, supplier_id: Str, since: Moment) -> Int {
  sent = db.requests.all_by(it => it.sent).under((shop_id, supplier_id))
  sent.after((shop_id, supplier_id, since)).count()
}

// For claims, so it has the numbers itself.
pub spec fn allows(db: State, user_id: Str, bar_number: Int, now: Moment) -> Bool {
  (some(shop_id), some(bar)) =
    (access.shop_of(db, user_id), db.bars.row(bar_number)) else return false
  shop_id == bar.shop_id or count_since(db, shop_id, bar.shop_id, now - 24h) < 50
}

pub fn check_may_ask(db: State, asker: Member, supplier_id: Str, now: Moment) {
  if asker.shop_id == supplier_id { return }
  if count_since(db, asker.shop_id, supplier_id, now - period) < most_requests { return }

  // An earlier release may have let in more, so this isn't always the oldest that counts.
  sent = db.requests.all_by(it => it.sent).under((asker.shop_id, supplier_id))
  times = sent.reversed().limit(most_requests).map(row => row.walk_key().2)
  wait = (times.last() else panic("they were just counted")) + period - now
  supplier = access.shop(db, asker, supplier_id).name
  fail calls.invalid(
    "A shop can make {most_requests} requests of another in 24 hours. You can ask {isolated(supplier)} again in {in_words(wait)}."
  )
}

// The server doesn't know the asker's time zone, so it says how long to wait, rounded up.
fn in_words(wait: Duration) -> Text {
  total = wait.ms().ceil_div(60_000)
  (hours, minutes) =
    ((total / 60).with_noun("hour", "hours"), (total % 60).with_noun("minute", "minutes"))
  if total < 60 { minutes } else if total % 60 == 0 { hours } else { "{hours} and {minutes}" }
}
