import server/scenarios { Checkpoint, checkpoint, wait }
import ./crew { hired }
import ./main { play }
import ./mills { Mills, ask_for, asking, list_bar, two_mills }
import ./requests
import ./shops

with scenarios

fn first_lines_to(name: Str, since: Checkpoint) -> List<Text> {
  since.outgoing_calls("MAIL {name}@example.com").map(call => Text(call.body.lines()[0]))
}

test "the storekeeper hears of a request, and the asker of its answer" {
  play(() => {
    Mills { kay, mia, .. } = two_mills()
    (_, number, since) = (hired(kay, "nat"), list_bar(kay, 80, 1000), checkpoint())
    kay.send(Server.requests.agree(mia.send(asking(mia, number, 100, is_urgent: true)), ""))
    wait(1m)
    kay.send(Server.requests.decline(ask_for(mia, number, 100), ""))
    kay.send(Server.requests.agree(ask_for(kay, number, 100), ""))
    wait(1m)
    expect first_lines_to("kay", since)
      == ["A stopped mill needs a length of bar 1.", "You've been asked for a length of bar 1."]
    expect first_lines_to("mia", since)
      == ["Your piece of bar 1 has been agreed.", "Your request for bar 1 was declined."]
    expect first_lines_to("nat", since).is_empty() and first_lines_to("sam", since).is_empty()
  })
}

test "someone who has left a shop hears no more of its requests" {
  play(() => {
    Mills { kay, mia, .. } = two_mills()
    (id, since) = (ask_for(mia, list_bar(kay, 80, 1000), 100), checkpoint())
    mia.send(Server.crew.leave(mia.send(Server.shops.mine()).id))
    kay.send(Server.requests.agree(id, ""))
    wait(1m)
    expect first_lines_to("mia", since).is_empty()
  })
}
