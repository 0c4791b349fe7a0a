// The shops that are on the exchange.
import calls { Edit }
import server/backend { Tx, User }
import ../share/sizes { SawWidth }
import ./access
import ./shop_rows { Phone, Shop, ShopName, Town, Worker }
import ./state { State }

pub type ShopEntry = access.ShopEntry
pub type Workplace = access.Workplace

pub data Details { name: ShopName, town: Town, phone: Phone, saw_width: SawWidth }
pub data OwnShop { id: Text, details: Details, may_edit: Bool }

pub fn details_of(db: State, viewer: access.Member, id: Str) -> Details {
  Shop { name, town, phone, saw_width } = access.shop(db, viewer, id)
  Details { name, town, phone, saw_width }
}

export query directory(user: User, db: State) -> List<ShopEntry> { access.directory(db, user) }

export query my_workplace(user: User, db: State) -> Workplace? { access.workplace(db, user) }

export query mine(user: User, db: State) -> OwnShop {
  viewer = access.member(db, user)
  id = viewer.shop_id
  OwnShop { id, details: details_of(db, viewer, id), may_edit: viewer.keeps_store_of(id) }
}

// Whoever sets up a shop is its first storekeeper.
export mutation set_up(user: User, edit db: State, edit tx: Tx, details: Details) -> Text {
  access.check_has_no_shop(db, user)
  id = tx.new_id()
  check_name(db, details.name, id)
  db.shops.insert(id, to_row(details))
  db.workers.insert(user.id, Worker { shop_id: id, job: :storekeeper })
  id
}

export mutation update(user: User, edit db: State, change: Edit<Details>) -> Details {
  keeper = access.storekeeper(db, user)
  details = change.over(details_of(db, keeper, keeper.shop_id))
  check_name(db, details.name, keeper.shop_id)
  db.shops.put(keeper.shop_id, to_row(details))
  details
}

// A shop that keeps its name isn't asked about it again.
fn check_name(db: State, name: Str, own_id: Str) {
  if db.shops.get(own_id)?.name == name { return }
  look = shop_rows.look_of(name)
  if look.is_empty() or sets_direction(name) {
    fail calls.invalid("That name has hidden characters. Type it afresh.", field: "name")
  }

  if db.shops.all_with_key(it => it.look, look).keys().any(id => id != own_id) {
    fail calls.invalid("A shop with that name is already on the exchange.", field: "name")
  }
}

// These characters change the order in which letters are drawn, so they could spell another name.
fn sets_direction(name: Str) -> Bool {
  for letter in name.chars {
    if letter is '\u{202a}'..='\u{202e}' | '\u{2066}'..='\u{2069}' { return true }
  }

  false
}

fn to_row(details: Details) -> Shop {
  Details { name, town, phone, saw_width } = details
  Shop { name, town, phone, saw_width }
}
