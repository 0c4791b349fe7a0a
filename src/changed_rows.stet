// How the rules look at the requests and needs that a change has saved. These open any shop's rows,
// so only `State.rules` may lead here, as main.stet claims.
import server/private_rows { Private }
import ./need_rows { Need }
import ./request_rows { Request }
import ./state { State }

// A row that a change has added or edited. `shop_id` is its owner, and `was` is none if it's new.
pub data Change<T> { id: Str, shop_id: Str, was: read T?, row: read T }

pub fn Change.is_new(self) -> Bool { @was is none }

// These two skip a row that was removed, so each table has a rule about that too.
pub fn all_requests(before: State, after: State, rule: fn(Change<Request>) -> Bool) -> Bool {
  after.requests.all_changes(before.requests, (id, was, row) => obeys(id, was, row, rule))
}

pub fn all_needs(before: State, after: State, rule: fn(Change<Need>) -> Bool) -> Bool {
  after.needs.all_changes(before.needs, (id, was, row) => obeys(id, was, row, rule))
}

fn obeys<T>(
  id: Str,
  old_row: Private<T>?,
  new_row: Private<T>?,
  rule: fn(Change<T>) -> Bool,
) -> Bool {
  row = new_row else return true
  was = old_row else return rule(Change { id, shop_id: row.owner, was: none, row: unseal(row) })
  rule(Change { id, shop_id: row.owner, was: unseal(was), row: unseal(row) })
}

pub fn request_in(db: State, id: Str) -> Request? {
  stored = try db.requests.get(id)
  copy unseal(stored)
}

pub fn need_in(db: State, id: Str) -> Need? {
  stored = try db.needs.get(id)
  copy unseal(stored)
}

fn unseal<T>(stored: Private<T>) -> read T {
  stored.read(private_rows.read_as(stored.owner)) else panic("an owner can read their own row")
}
