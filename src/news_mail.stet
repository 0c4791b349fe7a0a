// Mail about a request, since nobody in a repair shop watches a screen all day. It says only which
// bar it's about, and leaves the rest to the page, which knows who may still see that.
import error
import json { Json }
import smtp
import server/backend { Tx }
import server/jobs
import server/mail
import ./access { Side }
import ./mail_settings { Mailer }
import ./stand_ins { Addressee }
import ./state { database, State }

pub type News =
  | asked
  | asked_urgently
  | agreed
  | declined
  | called_off
  | retired_while_waiting
  | retired_once_agreed
  | retired_once_collected

// A letter that an earlier release queued has no request id. The last two fields are an
// Addressee's.
data Letter {
  user_id: Text,
  news: News,
  bar_number: Int,
  request_id: Text? = none,
  is_stand_in: Bool = false,
  passed_over: List<Text> = [],
}

Letter is Json { is_saved = true }

fn Letter.addressee(self) -> Addressee {
  Addressee { user_id: @user_id, is_stand_in: @is_stand_in, passed_over: @passed_over }
}

data Letters {}

Letters is jobs.Queue {
  name = "letters"
  Value = Letter
}

// The mail is sent once this change has been saved. Nobody is told of what they did themselves.
pub fn tell(edit tx: Tx, user_id: Str, news: News, request_id: Str, bar_number: Int) {
  if user_id != tx.user_id {
    Letters {}.add(edit tx, user_id, Letter { user_id, news, bar_number, request_id })
  }
}

// A collected piece may be in a mill by now, so its shop is warned even if its asker has gone.
pub fn warn_of_collected(db: State, edit tx: Tx, asker_id: Str, request_id: Str, bar_number: Int) {
  for to in stand_ins.addressees(db, tx, asking_shop_id(db, request_id), asker_id) {
    add_warning(edit tx, to, request_id, bar_number)
  }
}

fn add_warning(edit tx: Tx, to: Addressee, request_id: Str, bar_number: Int) {
  Addressee { user_id, is_stand_in, passed_over } = to
  letter = Letter {
    user_id,
    news: :retired_once_collected,
    bar_number,
    request_id,
    is_stand_in,
    passed_over,
  }

  Letters {}.add(edit tx, user_id, letter)
}

fn asking_shop_id(db: State, request_id: Str) -> Text {
  db.requests.get(request_id)?.owner else panic("a request is never removed")
}

type Outcome = done | pass_on(request_id: Text)

// Sends the mail until the server stops.
pub fn send_all() {
  Letters {}.run(database, :one_peer, job => send(job.value, job.idempotency_key), save)
}

fn save(edit db: State, edit tx: Tx, letter: Letter, outcome: Outcome) {
  :pass_on(id) = outcome else return
  for to in letter.addressee().or_stand_ins(db, asking_shop_id(db, id)) {
    add_warning(edit tx, to, id, letter.bar_number)
  }
}

fn subject_of(letter: Letter) -> Text {
  bar: Text = "bar {letter.bar_number}"
  match letter.news {
    :asked => "You've been asked for a length of {bar}"
    :asked_urgently => "A stopped mill needs a length of {bar}"
    :agreed => "Your piece of {bar} has been agreed"
    :declined => "Your request for {bar} was declined"
    :called_off => "Your piece of {bar} has been called off"
    :retired_while_waiting =>
      "Your request for {bar} was declined, as the bar was wrongly described"
    :retired_once_agreed =>
      "Your piece of {bar} has been called off, as the bar was wrongly described"
    :retired_once_collected =>
      "Check the piece of {bar} that you collected, as the bar was wrongly described"
  }
}

table tray_for(news: News) -> Str {
  :asked or :asked_urgently => "incoming"
  :agreed                   => "outgoing"
  else                      => "history"
}

// A letter can wait for days if the relay is down, and a later one can overtake it.
fn still_holds(db: State, letter: Letter) -> Bool {
  id = letter.request_id else return true
  side = if letter.news is :asked | :asked_urgently { Side.supplying } else { Side.asking }
  status = access.status_to_mail(db, letter.user_id, side, id) else return false
  not (letter.news is :agreed and status is :called_off)
}

fn send(letter: Letter, key: Str) -> Outcome {
  // The server has already logged what's wrong with these settings, when it started.
  (mailer, site_url) = (mail_settings.mailer(), mail_settings.site_url()) catch _ { return :done }
  member = database.members().get(letter.user_id) else return :done
  db = database.state()
  if letter.news is :retired_once_collected and letter.request_id is some(id) {
    if not letter.addressee().is_there(db, asking_shop_id(db, id)) { return :pass_on(id) }
  } else if member.disabled or not still_holds(db, letter) {
    return :done
  }

  link: Href = "{site_url}/requests?show={tray_for(letter.news)}"
  deliver(mailer, member.name, subject_of(letter), "{subject_of(letter)}.\n\n{link}\n", key)
  :done
}

// Call this in a job's handler.
pub fn deliver(mailer: Mailer, to: Str, subject: Str, text: Str, key: Str) {
  address = smtp.Address.parse_international(to) else fail jobs.give_up(error.other("bad address"))
  message = smtp.Mail {
    sender: smtp.Mailbox { name: "Steel Offcut Exchange", address: mailer.sender },
    to: [smtp.Mailbox { name: "", address }],
    subject,
    text,
  }

  jobs.require_sent(mail.try_send_smtp(mailer.relay, key, message))
}
