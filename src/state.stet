// What the server saves, and the rules that it follows. Rows are held in memory, and each change is
// synced to a log on disk before the reply is sent.
import server/members
import server/private_rows { Private }
import server/saved_state
import server/store
import ./bar_rows { Bar, BarIndexes }
import ./bar_rules
import ./need_rows { Need, NeedIndexes }
import ./need_rules
import ./need_spec { needs_follow_requests }
import ./request_rows { Request, RequestIndexes }
import ./request_rules
import ./request_spec { none_open_for_retired_bars }
import ./roles { Role }
import ./shop_rows { Shop, ShopIndexes, Worker, WorkerIndexes }
import ./shop_rules { all_have_shops, bars_have_shops, workers_have_shops }

// A form shows the message that follows each `where`.
pub type UserName = Text
  where not it.is_blank() and it.char_count() <= 100, "Enter a name of up to 100 characters."

// access.stet says who may see which of these rows.
pub type State {
  // By user id. Show these to others, and not email addresses.
  pub names: store.Table<Text, UserName> = store.Table(),
  pub shops: store.Table<Text, Shop, store.InMemory, ShopIndexes> = store.Table(),  // by id
  pub workers: store.Table<Text, Worker, store.InMemory, WorkerIndexes> = store.Table(),  // by user
  pub bars: store.Table<Int, Bar, store.InMemory, BarIndexes> = store.Table(),  // by number

  // By id. Each row's owner is the shop that asked.
  pub requests: store.Table<Text, Private<Request>, store.InMemory, RequestIndexes> = store.Table(),

  // By id. Each row's owner is the shop that has the need.
  pub needs: store.Table<Text, Private<Need>, store.InMemory, NeedIndexes> = store.Table(),

  // By need id, when word of a bar was last queued or sent for it.
  pub last_word: store.Table<Text, Moment> = store.Table(),

  // Has the id of each worker whose account is disabled. A query that reads these tables can't read
  // the accounts themselves, so attendance.stet keeps this copy.
  pub disabled: store.Table<Text, (), store.Unsaved> = store.Table(),
}

pub State is store.Tables

pub proof fn starts_with_no_orphans() { claim all_have_shops(State {}) }

pub const database = saved_state.Database<State>.new()

// Users sign in with an email address that they've shown is theirs. Their session is in a cookie.
pub const store_options: saved_state.Options = saved_state.Options {
  members: members.Options {
    token_transport: :cookie,
    names: :confirmed_emails,
    // So that an admin who leaves can be removed by another. Any admin can then demote or disable
    // the rest, so say that in your README.
    top_role: Role.admin.rank(),
  },
}

pub State is saved_state.Stored {
  keeps_members = true
  keeps_jobs = true
  staff_role = Role.staff.rank()  // The lowest rank for an export that takes `Staff`.

  // This runs after every change, whichever mutation, job or sign-up made it. If a rule is broken,
  // nothing is saved. Each `proved require`, here or in an `apply`, has `stet prove` show that no
  // mutation breaks its rule.
  fn rules(before: State, after: State, edit tx: saved_state.Tx) {
    // A new table won't compile until it's listed here.
    State {
      names,
      shops: _,
      workers: _,
      bars: _,
      requests: _,
      needs: _,
      last_word: _,
      disabled: _,
    } = after

    only_own_name = names.all_changes(before.names, (member_id, _, _) => member_id == tx.user_id)
    tx.guard_rule(
      "only staff can set someone else's name",
      only_own_name or tx.role >= Role.staff.rank(),
    )

    shop_rules.apply(before, after, edit tx)
    bar_rules.apply(before, after, edit tx)
    request_rules.apply(before, after, edit tx)
    need_rules.apply(before, after, edit tx)

    // Only the tests that break rules on purpose may skip proofs, as package.stet says.
    if not tx.skips_proof {
      proved require if all_have_shops(before) { all_have_shops(after) }
      proved require if none_open_for_retired_bars(before) { none_open_for_retired_bars(after) }
      proved require if needs_follow_requests(before) { needs_follow_requests(after) }
    }
  }

  // These also run on the saved rows when a new release starts. One bar with no shop would make the
  // board fail for everyone.
  fn invariants(before: State, after: State, edit checks: saved_state.Checks) {
    checks.guard_rule(
      "every bar and worker has a shop",
      shop_rules.leaves_no_orphans(before, after),
    )
    proved require if all_have_shops(before) and checks.have_passed() { bars_have_shops(after) }
    proved require if all_have_shops(before) and checks.have_passed() { workers_have_shops(after) }
  }
}
