// The queue that holds letters about requests until news_mail.stet has sent them. Earlier releases
// also put the warning about a collected piece here. This file hands any that it finds to
// warning_mail.stet, so no other has to know of them.
import error
import json { Json }
import logging
import server/backend { Tx }
import server/jobs
import server/rules
import ./stand_ins { Addressee }
import ./state { database, State }
import ./warning_mail { Warning }

pub table News          | saved_as: SavedNews {
  asked                 | :asked
  asked_urgently        | :asked_urgently
  agreed                | :agreed
  declined              | :declined
  called_off            | :called_off
  retired_while_waiting | :retired_while_waiting
  retired_once_agreed   | :retired_once_agreed
}

// The first release's letters have no request id.
pub data Letter { user_id: Text, news: News, bar_number: Int, request_id: Text? }

data Letters {}

Letters is jobs.Queue {
  name = "letters"
  Value = SavedLetter
}

pub fn add(edit tx: Tx, user_id: Str, news: News, request_id: Str, bar_number: Int) {
  saved = SavedLetter { user_id, news: news.saved_as, bar_number, request_id }
  Letters {}.add(edit tx, user_id, saved)
}

// Gives `send` each letter and its idempotency key, until the server stops.
pub fn run(send: concurrent fn(Letter, Str) fails error.Error) {
  Letters {}.run(
    database,
    :one_peer,
    job => match job.value.contents() {
      :letter(letter) => {
        send(letter, job.idempotency_key)
        none
      }
      :earlier_warning(warning) => some(copy warning)
    },
    hand_on,
  )
}

fn hand_on(edit _db: State, edit tx: Tx, _saved: SavedLetter, found: Warning?) {
  if found is some(warning) { warning_mail.add(edit tx, warning) }
}

// `run` never sees a warning that an earlier release gave up.
pub fn revive_warnings_at_start() {
  queued = database.jobs()
  database.change(rules.no_caller(), (_, tx) => {
    for job in queued.stuck(Letters {}, most: Int.max_value()) {
      :earlier_warning(warning) = job.value.contents() else continue
      if Letters {}.cancel(edit tx, job) { warning_mail.add(edit tx, warning) }
    }
  }) catch e {
    logging.warn("couldn't look for warnings that an earlier release gave up: {e}")
  }
}

// ## What any release may have saved

type SavedNews =
  | asked
  | asked_urgently
  | agreed
  | declined
  | called_off
  | retired_while_waiting
  | retired_once_agreed
  | retired_once_collected  // an earlier release's warning

// Only a warning uses the last two fields.
data SavedLetter {
  user_id: Text,
  news: SavedNews,
  bar_number: Int,
  request_id: Text? = none,
  is_stand_in: Bool = false,
  passed_over: List<Text> = [],
}

SavedLetter is Json { is_saved = true }

type Contents = letter(Letter) | earlier_warning(Warning)

fn SavedLetter.contents(self) -> Contents {
  SavedLetter { user_id, bar_number, request_id, is_stand_in, passed_over, .. } = self
  if @news is :retired_once_collected {
    id = request_id else panic("every release that queued a warning gave its request")
    to = Addressee { user_id, is_stand_in, passed_over }
    return :earlier_warning(Warning { request_id: id, bar_number, to })
  }

  news = News.all.first_where(it => it.saved_as == @news) else panic("the rest are all news")
  :letter(Letter { user_id, news, bar_number, request_id })
}
