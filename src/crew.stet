// Who works at a shop: asking to join, being let in, and leaving.
import calls { Seen }
import server/backend { Tx, User }
import ./access
import ./account
import ./attendance { can_sign_in_by_account, is_attended, is_attended_by_accounts }
import ./shop_rows { Worker }
import ./staff_mail
import ./state { database, State }
import ./word_of_bars

pub type Job = shop_rows.Job

// What a decision about someone rests on.
pub data Post { user_id: Text, shop_id: Text, job: Job }

// Anyone can choose any name, so those who let people in also get their confirmed address.
pub data Colleague { post: Post, name: Text, email: Text?, may_change: Bool }

// Those who are waiting come first.
export query list(user: User, shop_id: Text) -> List<Colleague> {
  db = database.state()
  is_manager = access.manages(db, user, shop_id)
  colleagues = access.crew(db, user, shop_id).map(((user_id, worker)) => Colleague {
    post: Post { user_id, shop_id, job: worker.job },
    name: account.name_of(db, user_id),
    email: if is_manager { database.members().get(user_id)?.name } else { none },
    may_change: is_manager and user_id != user.id,
  })

  colleagues.sorted_by(colleague => (colleague.post.job is not :applicant, colleague.name[..]))
}

export mutation ask_to_join(user: User, edit db: State, shop_id: Text) {
  access.check_has_no_shop(db, user)
  if not db.shops.has(shop_id) { fail calls.not_found("There's no such shop.") }
  db.workers.insert(user.id, Worker { shop_id, job: :applicant })
}

// This names the shop, so that a screen that's out of date can't take someone out of their next
// one.
export mutation leave(user: User, edit db: State, edit tx: Tx, shop_id: Text) {
  workplace = access.workplace(db, user) else return
  if workplace.shop.id != shop_id { return }
  db.workers.remove(user.id)
  if workplace.job is not :storekeeper { return }

  // Someone who set up a shop by mistake would otherwise be stuck in it.
  if is_in_use(db, shop_id) {
    check_has_storekeeper(db, tx, Post { user_id: user.id, shop_id, job: :storekeeper })
  } else {
    db.shops.remove(shop_id)
    remove_needs(edit db, shop_id)
  }
}

fn remove_needs(edit db: State, shop_id: Str) {
  claim every id: Text {
    if (old db).needs.row(id)?.owner == shop_id {
      db.needs.row(id) is none
    } else {
      identical(db.needs.row(id), (old db).needs.row(id))
    }
  }

  ids = db.needs.all_with_key(it => it.shop, shop_id).keys()
  prove every id: Text { ids.has(id) == (db.needs.row(id)?.owner == shop_id) }
  for done, id in ids {
    invariant every other: Text {
      if ids[..done].has(other) {
        db.needs.row(other) is none
      } else {
        identical(db.needs.row(other), (old db).needs.row(other))
      }
    }

    db.needs.remove(id)
    db.last_word.remove(id)
  }
}

fn is_in_use(db: State, shop_id: Str) -> Bool {
  db.workers.count_by(it => it.shop, shop_id) > 0
    or db.bars.count_by(it => it.shop, shop_id) > 0
    or db.requests.count_by(it => it.open, shop_id) > 0
    or db.requests.count_by(it => it.closed, shop_id) > 0
}

export mutation set_job(user: User, edit db: State, edit tx: Tx, seen: Seen<Post>, job: Job) {
  was = current_post(db, user, seen)
  was_attended = is_attended(db, was.shop_id)
  if job != was.job { tell_shop(db, user, edit tx, was, job) }
  db.workers.put(was.user_id, Worker { shop_id: was.shop_id, job })
  check_has_storekeeper(db, tx, was)
  word_of_bars.tell_of_shop(edit db, edit tx, was.shop_id, was_attended)
}

export mutation remove(user: User, edit db: State, edit tx: Tx, seen: Seen<Post>) {
  was = current_post(db, user, seen)
  tell_shop(db, user, edit tx, was, none)
  db.workers.remove(was.user_id)
  check_has_storekeeper(db, tx, was)
}

fn current_post(db: State, user: User, seen: Seen<Post>) -> Post {
  user_id = seen.value.user_id
  Worker { shop_id, job } = access.worker_to_manage(db, user, user_id)
  post = Post { user_id, shop_id, job }
  seen.check_unchanged(post)
  post
}

// Call this before someone's post changes. `job` is none if they're being removed.
fn tell_shop(db: State, user: User, edit tx: Tx, was: Post, job: Job?) {
  text = staff_mail.describe(db, tx, was, job)
  for id in access.crew_to_tell(db, user, was.shop_id) { staff_mail.tell(edit tx, id, text) }
}

// Call this once someone's post has changed. Failing here undoes that. It goes by the accounts, as
// the rule that it keeps does.
fn check_has_storekeeper(db: State, tx: Tx, was: Post) {
  if db.workers.count_by(it => it.storekeepers, was.shop_id) == 0 {
    fail calls.invalid("A shop needs a storekeeper. Give someone else that job first.")
  }

  // Other posts can change while no storekeeper can sign in, or staff couldn't appoint a new one.
  if was.job is not :storekeeper or not can_sign_in_by_account(tx, was.user_id) { return }
  if not is_attended_by_accounts(db, tx, was.shop_id) {
    fail calls.invalid(
      "A shop needs a storekeeper who can sign in. Give someone else that job first."
    )
  }
}
