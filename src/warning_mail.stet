// The warning that a collected piece was wrongly described. That piece may be in a mill by now, so
// its shop is warned even if its asker has gone, however long that takes.
import json { Json }
import server/backend { Tx }
import server/jobs
import ./mail_delivery
import ./stand_ins { Addressee }
import ./state { database, State }

pub data Warning { request_id: Text, bar_number: Int, to: Addressee }
pub Warning is Json { is_saved = true }

data Warnings {}

Warnings is jobs.Queue {
  name = "warnings"
  Value = Warning
}

// The mail is sent once this change has been saved.
pub fn tell(db: State, edit tx: Tx, asker_id: Str, request_id: Str, bar_number: Int) {
  if stand_ins.addressees(db, tx, asking_shop_id(db, request_id), asker_id).is_empty() { return }
  to = Addressee { user_id: asker_id, passed_over: [tx.user_id] }
  add(edit tx, Warning { request_id, bar_number, to })
}

pub fn add(edit tx: Tx, warning: Warning) { Warnings {}.add(edit tx, warning.to.user_id, warning) }

fn asking_shop_id(db: State, request_id: Str) -> Text {
  db.requests.get(request_id)?.owner else panic("a request is never removed")
}

// Sends the mail until the server stops.
pub fn send_all() {
  Warnings {}.run(database, :one_peer, send, save, options: jobs.Options { give_up: :not_ever })
}

// Mails one of those who should get it, and returns the others. Who they are is worked out at each
// try, so it's settled only once the relay has taken one.
fn send(job: jobs.Job<Warning>) -> List<Addressee> {
  Warning { request_id, bar_number, to } = job.value
  db = database.state()
  var readers = to.or_stand_ins(db, asking_shop_id(db, request_id))
  if readers.is_empty() {
    if to.is_stand_in { return [] }  // Another stand-in has been mailed.
    fail jobs.again_in(10m)
  }

  // They take turns, so that an address that the relay refuses doesn't hold up the others.
  reader = readers.remove(job.earlier_tries % readers.size)
  address = database.members().get(reader.user_id)?.name else panic("every worker has an account")
  subject: Text =
    "Check the piece of bar {bar_number} that you collected, as the bar was wrongly described"
  link: Href = "{mail_delivery.site_url()}/requests?show=history"
  mail_delivery.send_link(address, subject, link, job.idempotency_key)
  readers
}

fn save(edit _db: State, edit tx: Tx, warning: Warning, others: List<Addressee>) {
  for to in others { add(edit tx, Warning { ..warning, to }) }
}
