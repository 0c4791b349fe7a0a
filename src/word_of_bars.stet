// Mail that tells a shop when a bar comes to fit one of its open needs. It's queued in a supplier's
// change, and a supplier may not see the need, so nothing here returns what it reads.
import json { Json }
import server/backend { Tx }
import server/jobs
import ../share/searches { Search }
import ./access { OpenNeed }
import ./attendance { is_attended }
import ./bar_rows { Bar }
import ./mail_delivery
import ./ranking { Candidate }
import ./stand_ins { Addressee }
import ./state { database, State }

const least_gap = 1h

data Word { need_id: Text, bar_number: Int, to: Addressee }
Word is Json { is_saved = true }

// Each job's owner is its need.
data Words {}

Words is jobs.Queue {
  name = "word_of_bars"
  Value = Word
}

// Call this when a bar is listed, corrected or put back. `was` is none if it's new.
pub fn tell_of_bar(edit db: State, edit tx: Tx, number: Int, was: Bar?, bar: Bar) {
  if not is_attended(db, bar.shop_id) { return }
  for need in access.open_needs(db) {
    did_fit = was is some(earlier) and is_offered_for(earlier, need.search)
    if is_offered_for(bar, need.search) and not did_fit { tell(edit db, edit tx, need, number) }
  }
}

fn is_offered_for(bar: Bar, search: Search) -> Bool {
  bar.is_offered() and search.shortfall(bar.stock()) is none
}

// Call this once a shop's people or their accounts have changed, with whether it was attended
// before.
pub fn tell_of_shop(edit db: State, edit tx: Tx, shop_id: Str, was_attended: Bool) {
  if was_attended or not is_attended(db, shop_id) { return }
  saw_width = db.shops.get(shop_id)?.saw_width else panic("every worker has a shop")
  candidates = db.bars
    .all_with_key(it => it.shop, shop_id)
    .to_list()
    .filter(((_, bar)) => bar.is_offered())
    .map(((number, bar)) => Candidate { number, stock: bar.stock(), saw_width })
  for need in access.open_needs(db) {
    if ranking.best(candidates, need.search) is some(fit) {
      tell(edit db, edit tx, need, fit.candidate.number)
    }
  }
}

fn tell(edit db: State, edit tx: Tx, need: OpenNeed, bar_number: Int) {
  if db.last_word.get(need.id) is some(last) and tx.now < last + least_gap { return }
  addressees = stand_ins.addressees(db, tx, need.shop_id, need.saver_id)
  if addressees.is_empty() { return }

  // Word that's still held up would otherwise be sent together with this.
  Words {}.remove_for(edit tx, need.id)
  for to in addressees {
    Words {}.add(edit tx, need.id, Word { need_id: need.id, bar_number, to })
  }

  db.last_word.put(need.id, tx.now)
}

type Outcome = sent | dropped | pass_on

// Sends the mail until the server stops.
pub fn send_all() {
  Words {}.run(database, :one_peer, job => send(job.value, job.idempotency_key), save)
}

fn send(word: Word, key: Str) -> Outcome {
  member = database.members().get(word.to.user_id) else return :dropped
  db = database.state()
  need = access.open_need(db, word.need_id) else return :dropped
  if not word.to.is_there(db, need.shop_id) { return :pass_on }
  subject: Text = "Bar {word.bar_number} would do for a shaft that your shop needs"
  link: Href = "{mail_delivery.site_url()}/needs/{word.need_id}"
  mail_delivery.send_link(member.name, subject, link, key)
  :sent
}

fn save(edit db: State, edit tx: Tx, word: Word, outcome: Outcome) {
  shop_id = db.needs.get(word.need_id)?.owner else return
  match outcome {
    // It may have been held up, so the hour starts again.
    :sent => db.last_word.put(word.need_id, tx.now)
    :dropped => {}
    :pass_on => {
      for to in word.to.or_stand_ins(db, shop_id) {
        Words {}.add(edit tx, word.need_id, Word { ..word, to })
      }
    }
  }
}
