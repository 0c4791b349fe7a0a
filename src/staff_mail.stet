// Mail that tells a shop what the exchange's staff have done to its people.
import json { Json }
import unicode
import server/backend { Tx }
import server/jobs
import ./account
import ./crew { Job, Post }
import ./mail_delivery
import ./state { database, State }

// It's worded when the change is made, since names and jobs may be different by the time it's sent.
data Notice { user_id: Text, text: Text }
Notice is Json { is_saved = true }

data Notices {}

Notices is jobs.Queue {
  name = "staff_notices"
  Value = Notice
}

// This has the change's time, so that a rule can tell its notice from one that's been held up.
fn owner_for(tx: Tx, user_id: Str) -> Text { "{user_id} {tx.now}" }

pub fn is_queued_for(tx: Tx, user_id: Str) -> Bool {
  Notices {}.count_for(tx, owner_for(tx, user_id)) > 0
}

// The mail is sent once this change has been saved.
pub fn tell(edit tx: Tx, user_id: Str, text: Str) {
  owner = owner_for(tx, user_id)
  Notices {}.add(edit tx, owner, Notice { user_id, text })
}

// Says what the caller is doing to a post. `job` is none if its holder is being removed.
pub fn describe(db: State, tx: Tx, was: Post, job: Job?) -> Text {
  person = person_called(db, tx, was.user_id)
  shop = db.shops.get(was.shop_id)?.name else panic("every worker has a shop")
  deed: Text = match (was.job, job) {
    (:applicant, none) => "turned {person} away from {shop}"
    (_, none) => "removed {person} from {shop}"
    (:applicant, some(new)) => "let {person} into {shop} as a {new.name}"
    (_, some(new)) => "changed the job of {person} at {shop} from {was.job.name} to {new.name}"
  }

  plain_line("{person_called(db, tx, tx.user_id)}, of the exchange's staff, has {deed}.")
}

// Anyone can choose any name, so the address comes first.
fn person_called(db: State, tx: Tx, user_id: Str) -> Text {
  address = tx.members.get(user_id)?.name else panic("an account that has been used isn't removed")
  "{address} ({account.name_of(db, user_id)})"
}

// Otherwise a name could push the rest of the line out of sight, or have it drawn backward.
fn plain_line(text: Str) -> Text {
  var line = ""
  for letter in text.chars {
    is_hidden =
      unicode.category(letter) is :control | :format | :line_separator | :paragraph_separator
    if not is_hidden { line.push_char(letter) }
  }

  line
}

// Sends the mail until the server stops. It's never given up.
pub fn send_all() {
  Notices {}.run_calls(
    database,
    :one_peer,
    job => send(job.value, job.idempotency_key),
    options: jobs.Options { give_up: :not_ever },
  )
}

// This doesn't ask whether they're disabled or have left the shop, since staff can bring that
// about.
fn send(notice: Notice, key: Str) {
  member = database.members().get(notice.user_id) else return
  text: Text = "{notice.text}\n\nYou're being told because you worked there at the time.\n"
  mail_delivery.send(member.name, "Staff have changed your shop's people", text, key)
}
