// Who may see and do what. Queries and mutations get their rows from these functions, and don't
// test the user themselves.
import calls
import server/backend { User }
import server/private_rows { Private }
import ../share/grades { Grade }
import ../share/searches { Search }
import ./attendance { has_working_storekeeper, is_attended }
import ./bar_rows { Bar }
import ./need_rows { Need }
import ./request_rows { Request, Status }
import ./request_spec { is_open, is_party_to, open_dealings, open_rows }
import ./roles { Role }
import ./shop_rows { Job, Shop, Worker }
import ./state { State }

// Someone who has been let into a shop. Only this file can make one, so no export can skip the
// test.
pub check Member { pub readonly user_id: Text, pub readonly shop_id: Text, job: Job }

// The id of the shop that someone has been let into, as claims see it.
pub spec fn shop_of(db: State, user_id: Str) -> Text? {
  worker = try db.workers.row(user_id)
  if worker.job is :machinist | :storekeeper { worker.shop_id } else { none }
}

pub fn member(db: State, user: User) -> Member {
  worker =
    db.workers.get(user.id) else fail no_shop("Join a shop, or set one up, to use the exchange.")
  if worker.job is :applicant {
    fail no_shop("Your shop's storekeeper hasn't let you in yet.")
  }

  Member { user_id: user.id, shop_id: worker.shop_id, job: worker.job }
}

// The page goes by this code to offer the shops that they could join.
fn no_shop(message: Str) -> calls.CallError { calls.forbidden(message).with_code("no_shop") }

pub fn storekeeper(db: State, user: User) -> Member {
  viewer = member(db, user)
  if viewer.job is not :storekeeper { fail calls.forbidden("Only a storekeeper can do that.") }
  viewer
}

pub fn Member.keeps_store_of(self, shop_id: Str) -> Bool {
  @job is :storekeeper and @shop_id == shop_id
}

// ## Shops

// All that someone may know of a shop before they've been let into one.
pub data ShopEntry { key id: Text, name: Text, town: Text }

pub fn directory(db: State, _user: User) -> List<ShopEntry> {
  db.shops
    .all_by(it => it.name)
    .to_list()
    .map(((id, saved)) => ShopEntry { id, name: saved.name, town: saved.town })
}

pub data Workplace { shop: ShopEntry, job: Job }

pub fn workplace(db: State, user: User) -> Workplace? {
  worker = try db.workers.get(user.id)
  Shop { name, town, .. } = try db.shops.get(worker.shop_id)
  Workplace { shop: ShopEntry { id: worker.shop_id, name, town }, job: worker.job }
}

pub fn check_has_no_shop(db: State, user: User) {
  if db.workers.has(user.id) {
    fail calls.invalid("You've already chosen a shop. Leave that one first.")
  }
}

pub fn shop(db: State, _viewer: Member, id: Str) -> Shop {
  db.shops.get(id) else fail calls.not_found("There's no such shop.")
}

// ## A shop's people

// The exchange's staff can step in, as when a shop's only storekeeper has gone.
pub fn manages(db: State, user: User, shop_id: Str) -> Bool {
  user.role >= Role.staff.rank() or db.workers.get(user.id) == Worker { shop_id, job: :storekeeper }
}

// Gives each worker with their user id.
pub fn crew(db: State, user: User, shop_id: Str) -> List<(Text, Worker)> {
  if not manages(db, user, shop_id) and member(db, user).shop_id != shop_id {
    fail calls.forbidden("Only a shop's own people can see who works there.")
  }

  db.workers.all_with_key(it => it.shop, shop_id).to_list()
}

pub fn worker_to_manage(db: State, user: User, id: Str) -> Worker {
  if id == user.id { fail calls.forbidden("You can't change your own job.") }
  if db.workers.get(id) is some(worker) and manages(db, user, worker.shop_id) { return worker }
  fail calls.not_found("That person isn't at a shop whose store you keep.")
}

// The ids of those who have to hear of it if the user changes that shop's people.
pub fn crew_to_tell(db: State, user: User, shop_id: Str) -> List<Text> {
  if db.workers.get(user.id) == Worker { shop_id, job: :storekeeper } { return [] }
  crew(db, user, shop_id).filter(((_, it)) => it.job is not :applicant).map(((id, _)) => id)
}

// ## Bars
// Every member may read every bar. Each list gives the bars with their numbers.

pub fn bar(db: State, _viewer: Member, number: Int) -> Bar {
  db.bars.get(number) else fail calls.not_found("There's no bar with that number.")
}

pub fn board(db: State, _viewer: Member) -> List<(Int, Bar)> {
  only_attended(db, db.bars.all_by(it => it.offered).to_list())
}

spec fn is_on_board(db: State, saved: Bar) -> Bool {
  saved.availability(has_working_storekeeper(db, saved.shop_id)) is :on_board
}

pub fn board_of_grade(db: State, _viewer: Member, grade: Grade) -> List<(Int, Bar)> {
  claim every row in result { db.bars.row(row.0) == row.1 and is_on_board(db, row.1) }
  claim every number: Int {
    if db.bars.row(number) is some(saved) and saved.grade == grade and is_on_board(db, saved) {
      result.has((number, saved))
    }
  }

  only_attended(db, db.bars.all_with_key(it => it.offered, grade.name).to_list())
}

pub fn board_of_grades(db: State, viewer: Member, grades: [Grade]) -> List<(Int, Bar)> {
  claim result.all_distinct(row => row.0)
  claim every row in result { db.bars.row(row.0) == row.1 and is_on_board(db, row.1) }
  claim every number: Int {
    if db.bars.row(number) is some(saved) and grades.has(saved.grade) and is_on_board(db, saved) {
      result.has((number, saved))
    }
  }

  var bars = List<(Int, Bar)>()
  for done, grade in grades {
    invariant bars.all_distinct(row => row.0)
    invariant every row in bars {
      db.bars.row(row.0) == row.1 and grades[..done].has(row.1.grade)
    }

    if not grades[..done].has(grade) { bars.append(board_of_grade(db, viewer, grade)) }
  }

  bars
}

// Each shop is looked up once, however many bars it has.
fn only_attended(db: State, take bars: List<(Int, Bar)>) -> List<(Int, Bar)> {
  claim every row in result {
    (old bars).has(row) and has_working_storekeeper(db, row.1.shop_id)
  }

  claim every row in old bars {
    result.has(row) or not has_working_storekeeper(db, row.1.shop_id)
  }

  claim if (old bars).all_distinct(row => row.0) { result.all_distinct(row => row.0) }

  var unattended = Set.of(bars.map(((_, it)) => it.shop_id))
  unattended.retain(shop_id => not is_attended(db, shop_id))
  prove every row in bars {
    unattended.has(row.1.shop_id) != has_working_storekeeper(db, row.1.shop_id)
  }

  bars.retain(((_, it)) => not unattended.has(it.shop_id))
  bars
}

pub fn rack(db: State, viewer: Member) -> List<(Int, Bar)> {
  var bars = db.bars.all_with_key(it => it.shop, viewer.shop_id).to_list()
  bars.retain(((_, it)) => not it.is_retired)
  bars
}

pub fn bar_to_change(db: State, user: User, number: Int) -> Bar {
  keeper = storekeeper(db, user)
  saved = bar(db, keeper, number)
  if saved.shop_id != keeper.shop_id { fail calls.forbidden("That bar is another shop's.") }
  if saved.is_retired { fail calls.invalid(bar_rows.retired_notice) }
  saved
}

// ## Requests
// A request tells of a breakdown, so it's private to the two shops that it's between.

pub data Dealing { id: Text, asking_shop_id: Text, request: Request }

pub fn read_request(viewer: Member, id: Str, stored: Private<Request>) -> Dealing? {
  claim if result is some(dealing) {
    viewer.shop_id == stored.owner or viewer.shop_id == dealing.request.ask.supplier_id
  }

  request = try stored.read(private_rows.read_as(stored.owner))
  if viewer.shop_id != stored.owner and viewer.shop_id != request.ask.supplier_id { return none }
  Dealing { id, asking_shop_id: stored.owner, request }
}

pub fn open_requests(db: State, viewer: Member) -> List<Dealing> {
  claim every dealing in result { is_party_to(db, viewer.shop_id, dealing.id) }
  claim every id: Text {
    if is_party_to(db, viewer.shop_id, id) and is_open(db, id) {
      any dealing in result { dealing.id == id }
    }
  }

  claim identical(result, open_dealings(db, viewer.shop_id))

  rows = db.requests.all_with_key(it => it.open, viewer.shop_id).to_list()
  prove every id: Text {
    if is_party_to(db, viewer.shop_id, id) and is_open(db, id) {
      any row in rows { row.0 == id }
    }
  }

  spec saved = open_rows(db, viewer.shop_id)
  prove every row in rows {
    is_party_to(db, viewer.shop_id, row.0) and is_open(db, row.0)
  }

  prove every row in rows {
    any entry in db.requests.entries() { identical(entry, row) }
  }

  prove every row in rows {
    any entry in saved { identical(entry, row) }
  }

  prove every entry in saved {
    any row in rows { identical(entry, row) }
  }

  proof same_members_sorted(rows, saved, (a, b) => a.0 < b.0)
  rows.filter_map(((id, stored)) => read_request(viewer, id, stored))
}

pub fn closed_requests(db: State, viewer: Member) -> List<Dealing> {
  claim every dealing in result { is_party_to(db, viewer.shop_id, dealing.id) }
  claim every id: Text {
    if is_party_to(db, viewer.shop_id, id) and not is_open(db, id) {
      any dealing in result { dealing.id == id }
    }
  }

  rows = db.requests.all_with_key(it => it.closed, viewer.shop_id).to_list()
  prove every id: Text {
    if is_party_to(db, viewer.shop_id, id) and not is_open(db, id) {
      any row in rows { row.0 == id }
    }
  }

  rows.filter_map(((id, stored)) => read_request(viewer, id, stored))
}

fn find_request(db: State, viewer: Member, id: Str) -> Dealing {
  if db.requests.get(id) is some(stored) and read_request(viewer, id, stored) is some(dealing) {
    return dealing
  }

  fail calls.not_found("Your shop has no such request.")
}

pub fn request_to_withdraw(db: State, user: User, id: Str) -> Dealing {
  viewer = member(db, user)
  dealing = find_request(db, viewer, id)
  if dealing.asking_shop_id != viewer.shop_id {
    fail calls.forbidden("Only the shop that made a request can withdraw it.")
  }

  dealing
}

pub fn request_to_answer(db: State, user: User, id: Str) -> Dealing {
  viewer = member(db, user)
  dealing = find_request(db, viewer, id)
  if not viewer.keeps_store_of(dealing.request.ask.supplier_id) {
    fail calls.forbidden("Only the storekeeper who has the bar can do that.")
  }

  dealing
}

// How many requests retiring a bar would touch, if it's the viewer's to retire.
pub fn touched_by_retiring(db: State, viewer: Member, number: Int) -> Int? {
  saved = try db.bars.get(number)
  if not viewer.keeps_store_of(saved.shop_id) or saved.cuts.is_empty() or saved.is_retired {
    return none
  }

  db.requests.count_by(it => it.relying, number)
}

pub type Side = asking | supplying

// Mail has no caller, so this goes by the person that it's for. It's none once they've left the
// shop that asked, or no longer keep the store that was asked.
pub fn status_to_mail(db: State, user_id: Str, side: Side, id: Str) -> Status? {
  Worker { shop_id, job } = try db.workers.get(user_id)
  if job is :applicant { return none }
  reader = Member { user_id, shop_id, job }
  dealing = try read_request(reader, id, try db.requests.get(id))
  is_theirs = match side {
    :asking => shop_id == dealing.asking_shop_id
    :supplying => reader.keeps_store_of(dealing.request.ask.supplier_id)
  }

  if is_theirs { dealing.request.status } else { none }
}

// ## Needs
// A need tells who else its shop has asked, so it's private even from those suppliers.

pub fn read_need(viewer: Member, stored: Private<Need>) -> Need? {
  claim (result is not none) == (viewer.shop_id == stored.owner)

  stored.read(private_rows.read_as(viewer.shop_id))
}

pub fn need(db: State, viewer: Member, id: Str) -> Need {
  if db.needs.get(id) is some(stored) and read_need(viewer, stored) is some(own) { return own }
  fail calls.not_found("Your shop has no such need.")
}

// Gives each with its id.
pub fn needs(db: State, viewer: Member) -> List<(Text, Need)> {
  rows = db.needs.all_with_key(it => it.shop, viewer.shop_id).to_list()
  rows.filter_map(((id, stored)) => some((copy id, try read_need(viewer, stored))))
}

pub fn requests_for_need(db: State, viewer: Member, id: Str) -> List<Dealing> {
  _ = need(db, viewer, id)
  rows = db.requests.all_with_key(it => it.for_need, id).to_list()
  rows.filter_map(((request_id, stored)) => read_request(viewer, request_id, stored))
}

pub data OpenNeed { id: Text, shop_id: Text, saver_id: Text, search: Search }

// This has no caller to test, so it's only for word of a bar, as main.stet claims.
pub fn open_need(db: State, id: Str) -> OpenNeed? {
  stored = try db.needs.get(id)
  Need { brief, status } = try stored.read(private_rows.read_as(stored.owner))
  if status is not :open { return none }
  OpenNeed { id, shop_id: stored.owner, saver_id: brief.saver_id, search: brief.search }
}

// Every shop's open needs.
pub fn open_needs(db: State) -> List<OpenNeed> {
  db.needs.all_by(it => it.live).keys().filter_map(id => open_need(db, id))
}
