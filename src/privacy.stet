// Proves what the exports keep from outsiders. Nothing calls this code. To show that something is
// hidden, a function makes a call twice, changing only that, and claims that it ends the same way.
import calls { CallError, Seen }
import error
import server/backend { Now, Tx, User }
import ../share/cutting { Shaft }
import ../share/grades { Grade }
import ../share/sizes { Length }
import ./access
import ./bars
import ./marks
import ./needs
import ./request_lists
import ./request_spec { may_see, same_open_rows }
import ./requests { Choice, Reply }
import ./retiring { Retirement }
import ./search
import ./shop_rows { Worker }
import ./shops
import ./state { State }
import ./to_do

type Outcome<T> = replied(T) | refused(CallError) | failed(error.Error)

fn outcome<T>(call: fn() -> T fails CallError | error.Error) -> Outcome<T> {
  reply = call() catch failure {
    return match failure {
      CallError(refusal) => :refused(refusal)
      error.Error(cause) => :failed(cause)
    }
  }

  :replied(reply)
}

// The replies to the queries about bars and shops. Add a field for each new one.
type Board {
  board: Outcome<List<bars.Listing>>,
  rack: Outcome<List<bars.Listing>>,
  one: Outcome<bars.Listing>,
  cuts: Outcome<List<bars.PastCut>>,
  found: Outcome<search.Found>,
  grades: Outcome<List<search.GradeOnOffer>>,
  directory: Outcome<List<shops.ShopEntry>>,
  workplace: Outcome<shops.Workplace?>,
  own_shop: Outcome<shops.OwnShop>,
}

fn read_board(user: User, db: State, number: Int, shaft: Shaft?, others: List<Grade>) -> Board {
  Board {
    board: outcome(() => bars.board(user, db)),
    rack: outcome(() => bars.rack(user, db)),
    one: outcome(() => bars.one(user, db, number)),
    cuts: outcome(() => bars.cuts(user, db, number)),
    found: outcome(() => search.suggest(user, db, shaft, others)),
    grades: outcome(() => search.grades_on_offer(user, db)),
    directory: outcome(() => shops.directory(user, db)),
    workplace: outcome(() => shops.my_workplace(user, db)),
    own_shop: outcome(() => shops.mine(user, db)),
  }
}

// Those replies would be the same with any other requests and needs, or with none.
pub fn board_hides_requests(
  user: User,
  edit db: State,
  other: State,
  number: Int,
  shaft: Shaft?,
  others: List<Grade>,
) -> ProofOnly<Bool> fails nothing {
  claim result

  before = read_board(user, db, number, shaft, others)
  db.requests = copy other.requests
  db.needs = copy other.needs
  after = read_board(user, db, number, shaft, others)
  proof_only(identical(before, after))
}

// Until they're let into a shop, people get only the directory and their own application.
pub fn board_is_for_members(
  user: User,
  db: State,
  number: Int,
  shaft: Shaft?,
  others: List<Grade>,
) -> ProofOnly<Bool> fails nothing {
  claim result

  Board { board, rack, one, cuts, found, grades, directory: _, workplace: _, own_shop } =
    read_board(user, db, number, shaft, others)
  gets_any = board is :replied(_)
    or rack is :replied(_)
    or one is :replied(_)
    or cuts is :replied(_)
    or found is :replied(_)
    or grades is :replied(_)
    or own_shop is :replied(_)
  proof_only(access.shop_of(db, user.id) is not none or not gets_any)
}

// The marks would be the same without a request that the user may not see, and with any needs.
pub fn marks_hide_requests(user: User, edit db: State, other: State, id: Text) -> ProofOnly<Bool>
    fails nothing {
  claim result

  spec is_insider = may_see(db, user.id, id)
  with_it = outcome(() => marks.by_bar(user, db))
  db.requests.remove(id)
  db.needs = copy other.needs
  proof {
    if not is_insider and access.shop_of(db, user.id) is some(shop_id) {
      same_open_rows(old db, db, shop_id)
    }
  }

  without_it = outcome(() => marks.by_bar(user, db))
  proof_only(is_insider or identical(with_it, without_it))
}

// The mutations that take a request's id. Add a case for each new one.
pub type Step = agree(Reply) | decline(Reply) | withdraw | hand_over | call_off

fn take_step(user: User, now: Now, edit db: State, edit tx: Tx, id: Text, step: Step) {
  match step {
    :agree(reply) => requests.agree(user, now, edit db, edit tx, id, reply)
    :decline(reply) => requests.decline(user, now, edit db, edit tx, id, reply)
    :withdraw => requests.withdraw(user, now, edit db, id)
    :hand_over => requests.hand_over(user, now, edit db, id)
    :call_off => requests.call_off(user, now, edit db, edit tx, id)
  }
}

// An outsider who has a request's id is refused just as if there were no such request.
pub fn refusals_hide_requests(
  user: User,
  now: Now,
  edit db: State,
  edit tx: Tx,
  id: Text,
  step: Step,
) -> ProofOnly<Bool> fails nothing {
  claim result

  spec is_insider = may_see(db, user.id, id)
  with_it = outcome(() => take_step(user, now, edit db, edit tx, id, step))
  db.requests.remove(id)
  without_it = outcome(() => take_step(user, now, edit db, edit tx, id, step))
  proof_only(is_insider or (with_it is :refused(_) and identical(with_it, without_it)))
}

// Only a bar's own storekeeper can learn how many requests it has, by asking or by guessing.
pub fn retiring_hides_requests(
  user: User,
  now: Now,
  edit db: State,
  edit tx: Tx,
  other: State,
  seen: Seen<Retirement>,
) -> ProofOnly<Bool> fails nothing {
  claim result

  number = seen.value.number
  spec is_keeper = db.bars.row(number) is some(bar)
    and db.workers.row(user.id) == Worker { shop_id: bar.shop_id, job: :storekeeper }
  shown = outcome(() => retiring.preview(user, db, number))
  tried = outcome(() => retiring.retire(user, now, edit db, edit tx, seen))
  prove is_keeper or (tried is :refused(_) and identical(db, old db))
  db.requests = copy other.requests
  shown_again = outcome(() => retiring.preview(user, db, number))
  tried_again = outcome(() => retiring.retire(user, now, edit db, edit tx, seen))
  proof_only(is_keeper or (identical(shown, shown_again) and identical(tried, tried_again)))
}

// The queries and mutations that take a need's id. Add a case for each new one.
pub type NeedCall = one | suggestions | requests | ask(Seen<Choice>, Length) | cancel

fn call_need(user: User, now: Now, edit db: State, edit tx: Tx, id: Text, call: NeedCall) {
  match call {
    :one => _ = needs.one(user, db, id)
    :suggestions => _ = needs.suggestions(user, db, id)
    :requests => _ = request_lists.for_need(user, db, id)
    :ask(seen, length) => _ = needs.ask(user, now, edit db, edit tx, id, seen, length)
    :cancel => needs.cancel(user, now, edit db, id)
  }
}

// Anyone outside its shop, even a supplier, is refused just as if there were no such need.
pub fn refusals_hide_needs(
  user: User,
  now: Now,
  edit db: State,
  edit tx: Tx,
  id: Text,
  call: NeedCall,
) -> ProofOnly<Bool> fails nothing {
  claim result

  spec is_insider = db.needs.row(id) is some(stored) and access.shop_of(db, user.id) == stored.owner
  with_it = outcome(() => call_need(user, now, edit db, edit tx, id, call))
  db.needs.remove(id)
  without_it = outcome(() => call_need(user, now, edit db, edit tx, id, call))
  proof_only(is_insider or (with_it is :refused(_) and identical(with_it, without_it)))
}
