// Mail that can't be sent for a while, because the relay is down or a setting is wrong.
import server/scenarios { checkpoint, day, set_peer, start, wait }
import ./crew { post_of }
import ./main { play }
import ./mills { Neighbors, ask_for, asking, deal, neighbors }
import ./news_mail { first_lines_to }
import ./retiring { retiring_of }
import ./stand_ins { mailed }

with scenarios

const warning = "Check the piece of bar 1 that you collected, as the bar was wrongly described."

// Mia has collected 610 mm of Kay's bar 1, and the mail about that has been sent.
fn with_collected_piece() -> Neighbors {
  people = neighbors()
  _ = deal(people.mia, asking(people.mia, 1, 610), people.kay, :collected, "")
  wait(1m)
  people
}

test "mail waits for the sender's address, which the log says, and is then sent once" {
  play(() => {
    Neighbors { kay, mia, .. } = with_collected_piece()
    since = checkpoint()
    start(["MAIL_FROM="])
    kay.send(retiring_of(kay, 1))
    _ = ask_for(mia, 4, 610)
    wait(1m)
    expect mailed(since).is_empty() and since.was_logged("mail is waiting")
    for _ in 0..2 {
      start(["MAIL_FROM=app@example.com"])
      wait(11m)
      expect mailed(since) == ["eve", "mia"]
      expect first_lines_to("mia", since) == [warning]
      expect first_lines_to("eve", since) == ["You've been asked for a length of bar 4."]
    }
  })
}

test "a warning outlasts a month's outage and a wrong setting, and finds the shop's storekeeper" {
  set_time_limit(2m)
  play(() => {
    Neighbors { kay, sam, .. } = with_collected_piece()
    since = checkpoint()
    set_peer("smtp", :down)
    kay.send(retiring_of(kay, 1))
    wait(day)
    start(["MAIL_FROM="])
    wait(day)
    start(["MAIL_FROM=app@example.com"])
    wait(day * 7)
    sam.send(Server.crew.remove(post_of(sam, "mia")))
    wait(day * 21)
    set_peer("smtp", :ok)
    wait(1h)
    expect mailed(since) == ["sam"] and first_lines_to("sam", since) == [warning]
  })
}
