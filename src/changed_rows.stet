// How the rules look at the requests and needs that a change has saved. These open any shop's rows,
// so only `State.rules` may lead here, as main.stet claims.
import server/private_rows { Private }
import ./need_rows { Need }
import ./request_rows { Request }
import ./state { State }

// A row that a change has added or edited. `shop_id` is its owner, and `was` is none if it's new.
pub data Change<T> { id: Str, shop_id: Str, was: read T?, row: read T }

pub fn Change.is_new(self) -> Bool { @was is none }

// Whether each request that changed obeys `rule`. No rule allows one to be removed.
pub fn all_requests(before: State, after: State, rule: fn(Change<Request>) -> Bool) -> Bool {
  after.requests.all_changes(before.requests, (id, old_row, new_row) => {
    new_row is some(row) and obeys(id, old_row, row, rule)
  })
}

// Whether each need that changed obeys `rule`. One may be removed, but only along with its shop.
pub fn all_needs(before: State, after: State, rule: fn(Change<Need>) -> Bool) -> Bool {
  after.needs.all_changes(before.needs, (id, old_row, new_row) => {
    row = new_row else return old_row is some(gone) and not after.shops.has(gone.owner)
    obeys(id, old_row, row, rule)
  })
}

// No rule allows a row to move to another shop.
fn obeys<T>(id: Str, old_row: Private<T>?, row: Private<T>, rule: fn(Change<T>) -> Bool) -> Bool {
  was = old_row else return rule(Change { id, shop_id: row.owner, was: none, row: unseal(row) })
  was.owner == row.owner
    and rule(Change { id, shop_id: row.owner, was: unseal(was), row: unseal(row) })
}

pub fn request_in(db: State, id: Str) -> Request? {
  stored = try db.requests.get(id)
  copy unseal(stored)
}

pub fn need_in(db: State, id: Str) -> Need? {
  stored = try db.needs.get(id)
  copy unseal(stored)
}

fn unseal<T>(stored: Private<T>) -> read T {
  stored.read(private_rows.read_as(stored.owner)) else panic("an owner can read their own row")
}
