// What's waiting for a storekeeper, which the menu shows on every screen.
import server/backend { User }
import ./access
import ./state { State }

pub data ToDo { requests: Int = 0, applicants: Int = 0 }

export query counts(user: User, db: State) -> ToDo {
  if access.workplace(db, user)?.job != :storekeeper { return ToDo {} }
  keeper = access.storekeeper(db, user)
  requests = access.open_requests(db, keeper).map(dealing => dealing.request)
  ToDo {
    requests: requests.count(
      it => it.status is :waiting and keeper.keeps_store_of(it.ask.supplier_id)
    ),
    applicants: access.crew(db, user, keeper.shop_id).count(((_, it)) => it.job is :applicant),
  }
}
