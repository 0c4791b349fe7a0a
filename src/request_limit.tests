import server/scenarios { checkpoint, wait }
import ./crew { hired }
import ./main { play }
import ./mills { ask_for, asking, list_bar, three_keepers }
import ./requests

with scenarios

test "a shop's 51st request of another in a day is refused, until its first is a day old" {
  set_time_limit(2m)
  play(() => {
    (kay, sam, eve) = three_keepers()
    askers = [copy sam, hired(sam, "mia")]
    (north, south, east) =
      (list_bar(kay, 80, 1000), list_bar(sam, 80, 1000), list_bar(eve, 80, 1000))
    for i in 0..50 {
      sam.send(Server.requests.withdraw(ask_for(askers[i % 2], north, 100)))
      if i == 0 { wait(1h) }
    }

    wait(1h)
    since = checkpoint()
    for is_urgent in [false, true] {
      expect sam.send(asking(sam, north, 100, is_urgent: is_urgent)) fails e
        and e.message
          == "A shop can make 50 requests of another in 24 hours. You can ask North Mill again in 22 hours."
    }

    wait(1m)
    expect since.outgoing_calls("MAIL").is_empty()
    _ = [ask_for(sam, east, 100), ask_for(sam, south, 100), ask_for(eve, north, 100)]
    wait(22h)
    _ = ask_for(sam, north, 100)
    expect ask_for(sam, north, 100) fails e and e.message.ends_with("again in 59 minutes.")
  })
}
