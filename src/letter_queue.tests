import tasks
import server/saved_state
import server/scenarios { checkpoint, kill, run_command, set_peer, start, wait }
import ./mailboxes { first_lines_to, warning_about }
import ./main { play }
import ./mills { Mills, asking, deal, list_bar, two_mills }

with scenarios

fn contents_of(saved: Str) -> Contents { json.decode_saved<SavedLetter>(saved).contents() }

test "each kind of news is saved under its own name, and only the warning isn't news" {
  expect News.all.map(it => it.saved_as.name) == News.all.map(it => it.name)
  expect SavedNews.all.filter(it => News.from_name(it.name) is none) == [:retired_once_collected]
}

test "the first release's letter is read, though it has no request" {
  expect contents_of(`{"user_id":"mia","news":"agreed","bar_number":4}`)
    == :letter(Letter { user_id: "mia", news: :agreed, bar_number: 4, request_id: none })
}

test "an earlier release's warning keeps its stand-in, and whom it passed over" {
  saved = `{"user_id":"sam","news":"retired_once_collected","bar_number":4,"request_id":"r","is_stand_in":true,"passed_over":["kay"]}`
  to = Addressee { user_id: "sam", is_stand_in: true, passed_over: ["kay"] }
  expect contents_of(saved) == :earlier_warning(Warning { request_id: "r", bar_number: 4, to })
}

// Queues a warning and a refusal for the only machinist, as an earlier release did. It then fails
// to send them in the way that's named.
fn earlier_release(fate: Str) -> u8 {
  with saved_state.Store = database.open(state.store_options) catch _ { return 1 } {
    database.change(rules.no_caller(), (db, tx) => {
      request_id = db.requests.all().keys()[0]
      user_id = db.workers.all().to_list().filter(((_, it)) => it.job is :machinist)[0].0
      for news in [SavedNews.retired_once_collected, :declined] {
        Letters {}.add(edit tx, user_id, SavedLetter { user_id, news, bar_number: 1, request_id })
      }
    }) catch _ {
      return 1
    }

    if fate != "untried" {
      tasks.limit_waits(10s, () => Letters {}.run_calls(database, :one_peer, _ => {
        outage = error.other("the relay is down")
        fail if fate == "given_up" { jobs.give_up(outage) } else { outage }
      }))
    }
  }

  0
}

test "a warning that an earlier release queued or gave up still arrives, after a long outage" {
  set_time_limit(2m)
  fate = each("untried", "held_up", "given_up")
  play(other_programs: earlier_release, () => {
    Mills { kay, mia, .. } = two_mills()
    _ = deal(mia, asking(mia, list_bar(kay, 80, 1000), 100), kay, :collected, "")
    wait(1m)
    kill()
    since = checkpoint()
    expect run_command("", program: fate).exit_code == 0
    set_peer("smtp", :down)
    start([])
    wait(80h)
    set_peer("smtp", :ok)
    start([])
    wait(1h)
    expect first_lines_to("mia", since) == [warning_about(1)]
  })
}
