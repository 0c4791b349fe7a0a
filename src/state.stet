// What the server saves, and the rules that it follows. Rows are held in memory, and each change is
// synced to a log on disk before the reply is sent.
import server/members
import server/private_rows { Private }
import server/saved_state
import server/store
import ./bar_rows { Bar, BarIndexes }
import ./bar_rules
import ./need_rows { Need, NeedIndexes }
import ./need_rules
import ./need_spec { needs_follow_requests }
import ./request_rows { Request, RequestIndexes }
import ./request_rules
import ./request_spec { none_open_for_retired_bars }
import ./roles { Role }
import ./shop_rows { Shop, ShopIndexes, Worker, WorkerIndexes }
import ./shop_rules { all_have_shops, bars_have_shops, workers_have_shops }

// A form shows the message that follows each `where`.
pub type UserName = Text
  where not it.is_blank() and it.char_count() <= 100, "Enter a name of up to 100 characters."

// access.stet says who may see which of these rows.
pub type State {
  // By user id. Show these to others, and not email addresses.
  pub names: store.Table<Text, UserName> = store.Table(),
  pub shops: store.Table<Text, Shop, store.InMemory, ShopIndexes> = store.Table(),  // by id
  pub workers: store.Table<Text, Worker, store.InMemory, WorkerIndexes> = store.Table(),  // by user
  pub bars: store.Table<Int, Bar, store.InMemory, BarIndexes> = store.Table(),  // by number

  // By id. Each row's owner is the shop that asked.
  pub requests: store.Table<Text, Private<Request>, store.InMemory, RequestIndexes> = store.Table(),

  // By id. Each row's owner is the shop that has the need.
  pub needs: store.Table<Text, Private<Need>, store.InMemory, NeedIndexes> = store.Table(),

  // By need id, when word of a bar was last queued or sent for it.
  pub last_word: store.Table<Text, Moment> = store.Table(),

  // Has the id of each worker whose account is disabled. A query that reads these tables can't read
  // the accounts themselves, so attendance.stet keeps this copy.
  pub disabled: store.Table<Text, (), store.Unsaved> = store.Table(),
}

pub State is store.Tables

pub proof fn starts_with_no_orphans() { claim all_have_shops(State {}) }

// Only the rules may call this, as main.stet claims.
fn unseal<T: Copy>(stored: Private<T>) -> T {
  stored.read(private_rows.read_as(stored.owner)) else panic("an owner can read their own row")
}

fn need_behind(db: State, request: Request) -> Need? {
  unseal(try db.needs.get(try request.ask.need_id))
}

// The request that a need's status names, if it's really one of that need's.
fn piece_of(db: State, need_id: Text, need: Need) -> Request? {
  request = unseal(try db.requests.get(try need.status.request_id()))
  if request.ask.need_id == need_id { request } else { none }
}

pub const database = saved_state.Database<State>.new()

// Users sign in with an email address that they've shown is theirs. Their session is in a cookie.
pub const store_options: saved_state.Options = saved_state.Options {
  members: members.Options {
    token_transport: :cookie,
    names: :confirmed_emails,
    // So that an admin who leaves can be removed by another. Any admin can then demote or disable
    // the rest, so say that in your README.
    top_role: Role.admin.rank(),
  },
}

pub State is saved_state.Stored {
  keeps_members = true
  keeps_jobs = true
  staff_role = Role.staff.rank()  // The lowest rank for an export that takes `Staff`.

  // This runs after every change, whichever mutation, job or sign-up made it. If a rule is broken,
  // nothing is saved. Each `proved require` has `stet prove` show that no mutation breaks its rule.
  fn rules(before: State, after: State, edit tx: saved_state.Tx) {
    // A new table won't compile until it's listed here.
    State { names, shops: _, workers: _, bars, requests, needs, last_word: _, disabled: _ } = after

    only_own_name = names.all_changes(before.names, (member_id, _, _) => member_id == tx.user_id)
    tx.guard_rule(
      "only staff can set someone else's name",
      only_own_name or tx.role >= Role.staff.rank(),
    )

    kept_shops = tx.keeps_rule(
      "only its storekeeper changes a shop",
      shop_rules.only_storekeepers_edit(before, after, tx),
    )
    proved require kept_shops

    tx.guard_rule(
      "no shop takes a name that looks like another's",
      shop_rules.new_names_stand_apart(before, after),
    )

    kept_own_job = tx.keeps_rule(
      "nobody lets themselves in or promotes themselves",
      shop_rules.nobody_promotes_themselves(before, after, tx),
    )
    proved require kept_own_job

    kept_other_jobs = tx.keeps_rule(
      "only a storekeeper or staff changes a shop's people",
      shop_rules.only_managers_change_others(before, after, tx),
    )
    proved require kept_other_jobs

    tx.guard_rule(
      "staff don't change another shop's people without mail to that shop",
      shop_rules.staff_tell_the_shop(before, after, tx),
    )

    kept_storekeeper = tx.keeps_rule(
      "a shop always has a storekeeper",
      shop_rules.each_has_a_storekeeper(before, after),
    )
    proved require kept_storekeeper

    kept_working_storekeeper = tx.keeps_rule(
      "a shop's last storekeeper who can sign in keeps that job",
      shop_rules.keeps_one_who_can_sign_in(before, after, tx),
    )
    proved require kept_working_storekeeper

    kept_bars = tx.keeps_rule(
      "only its shop's storekeeper lists or changes a bar",
      bar_rules.only_storekeepers_edit(before, after, tx),
    )
    proved require kept_bars

    kept_metal = tx.keeps_rule(
      "a cut takes its piece and the saw's width, and is never undone",
      bar_rules.metal_is_accounted_for(before, after),
    )
    proved require kept_metal

    is_fair = requests.all_changes(before.requests, (_, old_row, new_row) => {
      row = new_row else return false
      was = old_row else return request_rules.is_honest_ask(before, tx, row.owner, unseal(row))
      request = unseal(row)
      is_need_met = need_behind(before, request)?.status == :open
        and need_behind(after, request)?.status is some(:met(_))
      row.owner == was.owner
        and request_rules.is_fair_step(before, tx, row.owner, unseal(was), request, is_need_met)
    })

    kept_requests = tx.keeps_rule("each side of a request takes only its own steps", is_fair)
    proved require kept_requests

    can_be_answered = requests.all_changes(before.requests, (_, old_row, new_row) => {
      (none, some(row)) = (old_row, new_row) else return true
      shop_rules.has_one_who_can_sign_in(after, tx, unseal(row).ask.supplier_id)
    })

    tx.guard_rule("a new request has a storekeeper who can sign in to answer it", can_be_answered)

    is_no_flood = requests.all_changes(before.requests, (_, old_row, new_row) => {
      (none, some(row)) = (old_row, new_row) else return true
      request_rules.is_within_limit(before, after, tx, row.owner, unseal(row))
    })

    kept_limit = tx.keeps_rule("no shop gets over 50 requests from another in a day", is_no_flood)
    proved require kept_limit

    has_own_cut = requests.all_changes(before.requests, (id, old_row, new_row) => {
      (some(was), some(row)) = (old_row, new_row) else return true
      request_rules.gets_its_own_cut(before, after, id, unseal(was), unseal(row))
    })

    kept_own_cut = tx.keeps_rule("no two requests are granted the same metal", has_own_cut)
    proved require kept_own_cut

    has_remainder = requests.all_changes(before.requests, (_, old_row, new_row) => {
      (some(was), some(row)) = (old_row, new_row) else return true
      request_rules.leaves_its_remainder(before, after, unseal(was), unseal(row))
    })

    kept_remainder = tx.keeps_rule("an agreed request leaves its remainder listed", has_remainder)
    proved require kept_remainder

    // `metal_is_accounted_for` lets a change add one cut to a bar at most, so this tests the last.
    has_request = bars.all_changes(before.bars, (number, old_bar, new_bar) => {
      (some(was), some(bar)) = (old_bar, new_bar) else return true
      if bar.cuts.size == was.cuts.size { return true }
      cut = bar.cuts.last() else return false
      old_row = before.requests.get(cut.request_id) else return false
      new_row = requests.get(cut.request_id) else return false
      request_rules.is_agreed_with_cut(number, unseal(old_row), unseal(new_row))
    })

    kept_cuts = tx.keeps_rule("a bar is cut only by agreeing to a request for it", has_request)
    proved require kept_cuts

    holds_none = requests.all_changes(before.requests, (_, _, new_row) => {
      row = new_row else return true
      request_rules.holds_no_metal(before, after, unseal(row))
    })

    kept_lengths = tx.keeps_rule("a request changes its bar's length only by a cut", holds_none)
    proved require kept_lengths

    kept_retired = tx.keeps_rule(
      "a bar is retired for good, and leaves nobody relying on it",
      bar_rules.retirement_is_final(before, after),
    )
    proved require kept_retired

    is_heeded = requests.all_changes(before.requests, (_, old_row, new_row) => {
      row = new_row else return true
      was_warned = old_row is some(was) and unseal(was).is_warned
      request_rules.heeds_retirement(before, after, was_warned, unseal(row))
    })

    kept_warnings = tx.keeps_rule("a retired bar's requests are closed, with a warning", is_heeded)
    proved require kept_warnings

    is_fair_to_needs = needs.all_changes(before.needs, (id, old_row, new_row) => {
      row = new_row else return old_row is some(gone) and not after.shops.has(gone.owner)
      was = old_row else return need_rules.is_honest_save(before, after, tx, row.owner, unseal(row))
      (old_need, need) = (unseal(was), unseal(row))
      piece = piece_of(after, id, if need.status is :open { old_need } else { need })
      row.owner == was.owner
        and need_rules.is_fair_step(before, tx, row.owner, old_need, need, piece)
    })

    kept_needs =
      tx.keeps_rule("a need is saved by its shop, and takes only its own steps", is_fair_to_needs)
    proved require kept_needs

    none_wait = needs.all_changes(before.needs, (id, old_row, new_row) => {
      (some(was), some(_)) = (old_row, new_row) else return true
      unseal(was).status is not :open or requests.count_by(it => it.waiting_for, id) == 0
    })

    kept_none_waiting =
      tx.keeps_rule("a need that's met or cancelled leaves no request waiting", none_wait)
    proved require kept_none_waiting

    is_in_step = requests.all_changes(before.requests, (id, old_row, new_row) => {
      request = unseal(new_row else return true)
      if request.ask.need_id is none { return true }
      if old_row is some(was) and unseal(was).status == request.status { return true }
      need_rules.is_in_step(id, request, need_behind(after, request))
    })

    kept_step = tx.keeps_rule("a need has one piece at most, and follows it", is_in_step)
    proved require kept_step

    is_as_needed = requests.all_changes(before.requests, (_, old_row, new_row) => {
      (none, some(row)) = (old_row, new_row) else return true
      ask = copy unseal(row).ask
      need_id = ask.need_id else return true
      stored = needs.get(need_id) else return false
      stored.owner == row.owner
        and need_rules.is_asked_as_needed(ask, unseal(stored))
        and need_rules.has_few_waiting(after, need_id, ask.bar_number)
    })

    kept_asks =
      tx.keeps_rule("a request suits its shop's need, which has few waiting", is_as_needed)
    proved require kept_asks

    // Only the tests that break rules on purpose may skip proofs, as package.stet says.
    if not tx.skips_proof {
      proved require if all_have_shops(before) { all_have_shops(after) }
      proved require if none_open_for_retired_bars(before) { none_open_for_retired_bars(after) }
      proved require if needs_follow_requests(before) { needs_follow_requests(after) }
    }
  }

  // These also run on the saved rows when a new release starts. One bar with no shop would make the
  // board fail for everyone.
  fn invariants(before: State, after: State, edit checks: saved_state.Checks) {
    checks.guard_rule(
      "every bar and worker has a shop",
      shop_rules.leaves_no_orphans(before, after),
    )
    proved require if all_have_shops(before) and checks.have_passed() { bars_have_shops(after) }
    proved require if all_have_shops(before) and checks.have_passed() { workers_have_shops(after) }
  }
}
