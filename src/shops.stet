// The shops that are on the exchange.
import server/backend { User }
import ./access
import ./state { State }

pub type ShopEntry = access.ShopEntry

export query directory(user: User, db: State) -> List<ShopEntry> { access.directory(db, user) }
