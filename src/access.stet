// Who may see and do what. Queries and mutations get their rows from these functions, and don't
// test the user themselves.
import server/backend { User }
import ./state { State }

// All that someone may know of a shop before they've been let into one.
pub data ShopEntry { key id: Text, name: Text, town: Text }

pub fn directory(db: State, _user: User) -> List<ShopEntry> {
  db.shops
    .all_by(it => it.name)
    .to_list()
    .map(((id, shop)) => ShopEntry { id, name: shop.name, town: shop.town })
}
