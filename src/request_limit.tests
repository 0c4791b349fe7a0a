import test_tabs { css }
import server/backend { fake_user }
import server/private_rows { Private }
import server/scenarios { checkpoint, kill, start, wait }
import ./crew { hired }
import ./main { play }
import ./mills { ask_for, asking, list_bar, race, three_keepers }
import ./request_rows { Ask, Request, Status }
import ./requests
import ./sample_rows { sample_state, sams_ask, set_request }

with scenarios

test "a shop's 51st request of another in a day is refused, until its first is a day old" {
  set_time_limit(2m)
  play(() => {
    (kay, sam, eve) = three_keepers()
    askers = [copy sam, hired(sam, "mia")]
    (north, south, east) =
      (list_bar(kay, 80, 1000), list_bar(sam, 80, 1000), list_bar(eve, 80, 1000))
    for i in 0..50 {
      sam.send(Server.requests.withdraw(ask_for(askers[i % 2], north, 100)))
      if i == 0 { wait(1h) }
    }

    wait(1h)
    since = checkpoint()
    for is_urgent in [false, true] {
      expect sam.send(asking(sam, north, 100, is_urgent: is_urgent)) fails e
        and e.message
          == "A shop can make 50 requests of another in 24 hours. You can ask North Mill again in 22 hours."
    }

    wait(1m)
    expect since.outgoing_calls("MAIL").is_empty()
    _ = [ask_for(sam, east, 100), ask_for(sam, south, 100), ask_for(eve, north, 100)]
    wait(22h)
    _ = ask_for(sam, north, 100)
    expect ask_for(sam, north, 100) fails e and e.message.ends_with("again in 59 minutes.")
  })
}

test "a shop can ask for its own steel as often as it likes" {
  play(() => {
    (kay, _, _) = three_keepers()
    call = asking(kay, list_bar(kay, 80, 1000), 100)
    for _ in 0..51 { _ = kay.send(call) }
  })
}

test "if three people ask at once for a shop's last request of the day, one gets it" {
  set_time_limit(5m)
  play(() => {
    (kay, sam, _) = three_keepers()
    askers = [hired(sam, "mia"), hired(sam, "ned"), copy sam]
    call = asking(sam, list_bar(kay, 80, 1000), 100)
    for _ in 0..49 { _ = sam.send(call) }
    expect race(askers.map(it => it.new_call(call))).map(it => it.status()).sorted()
      == [200, 400, 400]
  })
}

test "the form says when to ask again, whichever bar it's for, and a restart doesn't help"
    with test_tabs {
  play(() => {
    (kay, sam, _) = three_keepers()
    (call, _) = (asking(sam, list_bar(kay, 80, 1000), 100), list_bar(kay, 90, 1000))
    for _ in 0..50 { _ = sam.send(call) }
    kill()
    start([])
    wait(90m)
    tab = sam.open_tab("/bars/2")
    tab.click("Ask for a length of bar 2")
    tab.type("Length you need", "100")
    tab.type("What it's for", "Juice pump")
    tab.click("Send the request")
    expect tab.has_text(css("dialog"), "You can ask North Mill again in 22 hours and 30 minutes.")
  })
}

fn refusal_to_sam(db: State, now: Moment) -> Text? {
  check_may_ask(db, access.member(db, fake_user("sam")), "north", now) catch e { return e.message }
  none
}

test "after a flood from before the limit, the wait lasts until only 49 requests count" {
  var db = sample_state()
  for minute in 1..=500 {
    set_request(edit db, "at {minute}", :waiting, Ask {
      ..sams_ask,
      at: Moment.epoch() + 1m * minute,
    })
  }

  free_at = Moment.epoch() + 451m + 24h
  expect (refusal_to_sam(db, free_at - 61m) else "").ends_with("again in 1 hour and 1 minute.")
  expect (refusal_to_sam(db, free_at - 1ms) else "").ends_with("again in 1 minute.")
  expect refusal_to_sam(db, free_at) is none
}

// One id begins with another, and the times fall on both sides of 1970.
const shop_ids: List<Text> = ["north", "north2", "south"]
type Pick = Int where 0 <= it <= 2
type Tick = Int where -3 <= it <= 3
data Sent { from: Pick, to: Pick, at: Tick, status: Status }

test "the count is of just those two shops' later requests" (all: List<Sent>, probe: Sent) {
  var db = State {}
  for i, sent in all {
    ask = Ask { ..sams_ask, supplier_id: shop_ids[sent.to], at: Moment.epoch() + 1ms * sent.at }
    request = Request { ask, status: sent.status, updated_at: Moment.epoch() }
    db.requests.put("{i}", Private(shop_ids[sent.from], request))
  }

  since = Moment.epoch() + 1ms * probe.at
  expect count_since(db, shop_ids[probe.from], shop_ids[probe.to], since)
    == all.count(it => it.from == probe.from and it.to == probe.to and it.at > probe.at)
}
