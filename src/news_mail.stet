// Mail about a request, since nobody in a repair shop watches a screen all day. It says only which
// bar it's about, and leaves the rest to the page, which knows who may still see that.
import json { Json }
import logging
import server/backend { Tx }
import server/jobs
import server/rules
import ./access { Side }
import ./mail_delivery
import ./stand_ins { Addressee }
import ./state { database, State }
import ./warning_mail { Warning }

pub type News =
  | asked
  | asked_urgently
  | agreed
  | declined
  | called_off
  | retired_while_waiting
  | retired_once_agreed
  | retired_once_collected

// A letter that an earlier release queued may have no request id, or may be the warning about a
// collected piece. The last two fields are that warning's.
data Letter {
  user_id: Text,
  news: News,
  bar_number: Int,
  request_id: Text? = none,
  is_stand_in: Bool = false,
  passed_over: List<Text> = [],
}

Letter is Json { is_saved = true }

fn Letter.as_warning(self) -> Warning? {
  if @news is not :retired_once_collected { return none }
  to = Addressee { user_id: @user_id, is_stand_in: @is_stand_in, passed_over: @passed_over }
  Warning { request_id: try @request_id, bar_number: @bar_number, to }
}

data Letters {}

Letters is jobs.Queue {
  name = "letters"
  Value = Letter
}

// The mail is sent once this change has been saved. Nobody is told of what they did themselves.
pub fn tell(edit tx: Tx, user_id: Str, news: News, request_id: Str, bar_number: Int) {
  if user_id != tx.user_id {
    Letters {}.add(edit tx, user_id, Letter { user_id, news, bar_number, request_id })
  }
}

// Sends the mail until the server stops.
pub fn send_all() {
  Letters {}.run(database, :one_peer, job => send(job.value, job.idempotency_key), save)
}

fn save(edit _db: State, edit tx: Tx, letter: Letter, _sent: ()) {
  if letter.as_warning() is some(warning) { warning_mail.add(edit tx, warning) }
}

// `save` moves an earlier release's warnings to their own queue, but isn't called for those that it
// gave up.
pub fn revive_warnings_at_start() {
  queued = database.jobs()
  database.change(rules.no_caller(), (_, tx) => {
    for job in queued.stuck(Letters {}, most: Int.max_value()) {
      warning = job.value.as_warning() else continue
      if Letters {}.cancel(edit tx, job) { warning_mail.add(edit tx, warning) }
    }
  }) catch e {
    logging.warn("couldn't look for warnings that an earlier release gave up: {e}")
  }
}

fn subject_of(news: News, bar_number: Int) -> Text {
  bar: Text = "bar {bar_number}"
  match news {
    :asked => "You've been asked for a length of {bar}"
    :asked_urgently => "A stopped mill needs a length of {bar}"
    :agreed => "Your piece of {bar} has been agreed"
    :declined => "Your request for {bar} was declined"
    :called_off => "Your piece of {bar} has been called off"
    :retired_while_waiting =>
      "Your request for {bar} was declined, as the bar was wrongly described"
    :retired_once_agreed =>
      "Your piece of {bar} has been called off, as the bar was wrongly described"
    :retired_once_collected =>
      "Check the piece of {bar} that you collected, as the bar was wrongly described"
  }
}

table tray_for(news: News) -> Str {
  :asked or :asked_urgently => "incoming"
  :agreed                   => "outgoing"
  else                      => "history"
}

// A letter can wait for days if the relay is down, and a later one can overtake it.
fn still_holds(db: State, letter: Letter) -> Bool {
  id = letter.request_id else return true
  side = if letter.news is :asked | :asked_urgently { Side.supplying } else { Side.asking }
  status = access.status_to_mail(db, letter.user_id, side, id) else return false
  not (letter.news is :agreed and status is :called_off)
}

fn send(letter: Letter, key: Str) {
  if letter.as_warning() is not none { return }
  member = database.members().get(letter.user_id) else return
  if member.disabled or not still_holds(database.state(), letter) { return }
  link: Href = "{mail_delivery.site_url()}/requests?show={tray_for(letter.news)}"
  mail_delivery.send_link(member.name, subject_of(letter.news, letter.bar_number), link, key)
}
