// The shops that are on the exchange.
import calls { Edit }
import unicode
import server/backend { Tx, User }
import ../share/sizes { SawWidth }
import ./access
import ./shop_rows { Phone, Shop, ShopName, Town, Worker }
import ./state { State }

pub type ShopEntry = access.ShopEntry
pub type Workplace = access.Workplace

pub data Details { name: ShopName, town: Town, phone: Phone, saw_width: SawWidth }
pub data OwnShop { id: Text, details: Details, may_edit: Bool }

pub fn details_of(db: State, viewer: access.Member, id: Str) -> Details {
  Shop { name, town, phone, saw_width } = access.shop(db, viewer, id)
  Details { name, town, phone, saw_width }
}

export query directory(user: User, db: State) -> List<ShopEntry> { access.directory(db, user) }

export query my_workplace(user: User, db: State) -> Workplace? { access.workplace(db, user) }

export query mine(user: User, db: State) -> OwnShop {
  viewer = access.member(db, user)
  id = viewer.shop_id
  OwnShop { id, details: details_of(db, viewer, id), may_edit: viewer.keeps_store_of(id) }
}

// Whoever sets up a shop is its first storekeeper.
export mutation set_up(user: User, edit db: State, edit tx: Tx, details: Details) -> Text {
  access.check_has_no_shop(db, user)
  id = tx.new_id()
  check_name_is_free(db, details.name, id)
  db.shops.insert(id, to_row(details))
  db.workers.insert(user.id, Worker { shop_id: id, job: :storekeeper })
  id
}

export mutation update(user: User, edit db: State, change: Edit<Details>) -> Details {
  keeper = access.storekeeper(db, user)
  details = change.over(details_of(db, keeper, keeper.shop_id))
  check_name_is_free(db, details.name, keeper.shop_id)
  db.shops.put(keeper.shop_id, to_row(details))
  details
}

fn check_name_is_free(db: State, name: Str, own_id: Str) {
  if db.shops.find(it => it.name, unicode.name_key(name)) is some((id, _)) and id != own_id {
    fail calls.invalid("A shop with that name is already on the exchange.", field: "name")
  }
}

fn to_row(details: Details) -> Shop {
  Details { name, town, phone, saw_width } = details
  Shop { name, town, phone, saw_width }
}
