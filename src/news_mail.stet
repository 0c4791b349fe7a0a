// Mail about a request, since nobody in a repair shop watches a screen all day. It says only which
// bar it's about, and leaves the rest to the page, which knows who may still see that.
import server/backend { Tx }
import ./access { Side }
import ./letter_queue { Letter, News }
import ./mail_delivery
import ./state { database, State }

// The mail is sent once this change has been saved. Nobody is told of what they did themselves.
pub fn tell(edit tx: Tx, user_id: Str, news: News, request_id: Str, bar_number: Int) {
  if user_id != tx.user_id {
    letter_queue.add(edit tx, user_id, news, request_id, bar_number)
  }
}

// Sends the mail until the server stops.
pub fn send_all() { letter_queue.run(send) }

fn subject_of(news: News, bar_number: Int) -> Text {
  bar: Text = "bar {bar_number}"
  match news {
    :asked => "You've been asked for a length of {bar}"
    :asked_urgently => "A stopped mill needs a length of {bar}"
    :agreed => "Your piece of {bar} has been agreed"
    :declined => "Your request for {bar} was declined"
    :called_off => "Your piece of {bar} has been called off"
    :retired_while_waiting =>
      "Your request for {bar} was declined, as the bar was wrongly described"
    :retired_once_agreed =>
      "Your piece of {bar} has been called off, as the bar was wrongly described"
  }
}

table tray_for(news: News) -> Str {
  :asked or :asked_urgently => "incoming"
  :agreed                   => "outgoing"
  else                      => "history"
}

// A letter can wait for days if the relay is down, and a later one can overtake it.
fn still_holds(db: State, letter: Letter) -> Bool {
  id = letter.request_id else return true
  side = if letter.news is :asked | :asked_urgently { Side.supplying } else { Side.asking }
  status = access.status_to_mail(db, letter.user_id, side, id) else return false
  not (letter.news is :agreed and status is :called_off)
}

fn send(letter: Letter, key: Str) {
  member = database.members().get(letter.user_id) else return
  if member.disabled or not still_holds(database.state(), letter) { return }
  link: Href = "{mail_delivery.site_url()}/requests?show={tray_for(letter.news)}"
  mail_delivery.send_link(member.name, subject_of(letter.news, letter.bar_number), link, key)
}
