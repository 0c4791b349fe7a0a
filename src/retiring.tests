import calls { Edit, ExportCall }
import test_tabs { css, role }
import server/backend { fake_user }
import server/saved_state
import server/scenarios { TestClient, checkpoint, kill, set_peer, start, wait }
import ./crew { hired, post_of }
import ./request_rows { Status }
import ./mailboxes { first_lines_to, warning_about }
import ./main { play }
import ./mills {
  Mills, ask_for, asking, deal, length_of, list_bar, race, set_disabled, three_keepers, two_mills,
}
import ./bars { BarDetails }
import ./request_lists { with_slivers }
import ./requests

with scenarios

// The call that retires a bar, as its storekeeper sees it now.
pub fn retiring_of(keeper: TestClient, number: Int) -> ExportCall<()> {
  shown = keeper.send(Server.retiring.preview(number)) else panic("they can't retire it")
  Server.retiring.retire(Seen.of(shown))
}

// An outsider guesses that a bar has one request.
pub fn try_to_retire(outsider: TestClient, number: Int) {
  expect outsider.send(Server.retiring.retire(Seen.of(Retirement { number, touched: 1 }))) fails _
}

// Each closed request's status, and whether it has the warning.
fn outcomes_in_history(member: TestClient) -> List<(Status, Bool)> {
  member.send(Server.request_lists.closed()).map(it => (it.status, it.is_warned))
}

// Kay's bar 1 has 600 mm agreed to Sam, and 200 mm that Eve has collected. Sam is waiting for 100
// mm more, and Eve has withdrawn a request for 50. Returns the id of Sam's 600.
fn deal_from_wrong_bar(kay: TestClient, sam: TestClient, eve: TestClient) -> Text {
  number = list_bar(kay, 80, 1000)
  agreed = deal(sam, asking(sam, number, 600), kay, :agreed, "Come at four.")
  _ = deal(eve, asking(eve, number, 200), kay, :collected, "Bring a truck.")
  _ = ask_for(sam, number, 100)
  _ = deal(eve, asking(eve, number, 50), kay, :withdrawn, "")
  wait(1m)
  agreed.text_at("")
}

const was_declined = "Your request for bar 1 was declined, as the bar was wrongly described."
const was_called_off = "Your piece of bar 1 has been called off, as the bar was wrongly described."

test "retiring calls off, declines and warns, and mails each asker" {
  play(() => {
    (kay, sam, eve) = three_keepers()
    _ = deal_from_wrong_bar(kay, sam, eve)
    expect length_of(kay, 1) == 194
    expect kay.send(Server.retiring.preview(1)) == Retirement { number: 1, touched: 3 }
    (earlier, since) = (eve.send(Server.request_lists.closed()), checkpoint())
    kay.send(retiring_of(kay, 1))
    wait(1m)
    expect outcomes_in_history(sam) == [(:called_off, true), (:declined, true)]
    expect sam.send(Server.request_lists.closed()).all(it => it.reply.is_empty())
    expect eve.send(Server.request_lists.closed())
      == [request_lists.ShownRequest { ..earlier[0], is_warned: true }, earlier[1]]
    expect outcomes_in_history(kay)
      == [(:called_off, true), (:collected, true), (:declined, true), (:withdrawn, false)]

    expect since.outgoing_calls("MAIL").size == 3
    expect first_lines_to("sam", since).sorted() == [was_called_off, was_declined]
    expect first_lines_to("eve", since) == [warning_about(1)]
    expect since.outgoing_calls("MAIL").all(it => it.body.contains("/requests?show=history"))
    for secret in [" Mill", "Pump shaft", "Come at four", "Bring a truck"] {
      expect since.places_reached(secret).is_empty()
    }
  })
}

test "a retired bar is gone for good, and what's there can be listed anew" {
  play(() => {
    (kay, sam, eve) = three_keepers()
    agreed = deal_from_wrong_bar(kay, sam, eve)
    (again, was) = (retiring_of(kay, 1), kay.send(Server.bars.one(1)).editable else never)
    kay.send(again)
    wait(1m)
    kill()
    start([])

    (since, notice) = (checkpoint(), "This bar was wrongly described, and has been retired.")
    correction = Server.bars.correct(1, Edit.of(was, BarDetails { ..was, length: 190 }))
    expect kay.send(Server.bars.set_held_back(1, false)) fails e and e.message == notice
    expect kay.send(correction) fails e and e.message == notice
    expect ask_for(sam, 1, 10) fails e and e.message == notice
    expect kay.send(Server.requests.hand_over(agreed)) fails e and e.message.contains("called off")
    expect kay.send(again) fails e and e.message == notice
    wait(1m)
    expect since.outgoing_calls("MAIL").is_empty()
    expect sam.send(Server.bars.board()).is_empty() and kay.send(Server.bars.rack()).is_empty()
    expect sam.send(Server.bars.cuts(1)).map(it => it.piece) == [600, 200]

    number = list_bar(kay, 80, 797, grade: :en19)
    kay.send(Server.requests.agree(ask_for(eve, number, 700), ""))
    expect length_of(eve, number) == 94
  })
}

test "only its storekeeper retires a bar, even one that's used up, but not one with no cut" {
  play(() => {
    (kay, sam, _) = three_keepers()
    kay.send(Server.requests.agree(ask_for(sam, list_bar(kay, 80, 500), 500), ""))
    for other in [copy sam, hired(kay, "max")] {
      expect other.send(Server.retiring.preview(1)) is none
      expect other.send(retiring_of(kay, 1)) fails e and e.kind is :forbidden
    }

    kay.send(retiring_of(kay, 1))
    expect outcomes_in_history(sam) == [(:called_off, true)]

    uncut = Retirement { number: list_bar(kay, 80, 500), touched: 0 }
    expect kay.send(Server.retiring.preview(uncut.number)) is none
    expect kay.send(Server.retiring.retire(Seen.of(uncut))) fails e
      and e.message.contains("just correct it")
  })
}

test "retiring leaves alone the requests that were over, and those for other bars" {
  play(() => {
    (kay, sam, _) = three_keepers()
    (wrong, other) = (list_bar(kay, 80, 1000), list_bar(kay, 80, 1000))
    for status in [Status.called_off, :declined, :withdrawn] {
      _ = deal(sam, asking(sam, wrong, 100), kay, status, "Sorry.")
    }

    for status in Status.all { _ = deal(sam, asking(sam, other, 100), kay, status, "") }
    wait(1m)
    lists = [Server.request_lists.open(), Server.request_lists.closed()]
    (earlier, since) = (lists.map(list => sam.send(list)), checkpoint())
    expect kay.send(Server.retiring.preview(wrong))?.touched == 0
    kay.send(retiring_of(kay, wrong))
    wait(1m)
    expect lists.map(list => sam.send(list)) == earlier
    expect since.outgoing_calls("MAIL").is_empty()
  })
}

test "a bar isn't retired on a count that's out of date" {
  play(() => {
    (kay, sam, eve) = three_keepers()
    _ = deal_from_wrong_bar(kay, sam, eve)
    stale = retiring_of(kay, 1)
    _ = ask_for(eve, 1, 10)
    expect kay.send(stale) fails e and e.code == "changed_elsewhere"
  })
}

test "a request that's agreed as its bar is retired ends up called off or declined" {
  play(() => {
    (kay, sam, _) = three_keepers()
    (kit, number) = (hired(kay, "kit", :storekeeper), list_bar(kay, 80, 1000))
    kay.send(Server.requests.agree(ask_for(sam, number, 600), ""))
    agreeing = Server.requests.agree(ask_for(sam, number, 100), "")
    replies = race([kay.new_call(retiring_of(kay, number)), kit.new_call(agreeing)])
    was_agreed = replies[1].status() == 200
    expect replies[0].status() == 200
    expect outcomes_in_history(sam)
      == [(:called_off, true), (if was_agreed { :called_off } else { :declined }, true)]
    expect length_of(sam, number) == if was_agreed { 294 } else { 397 }
  })
}

test "the warning isn't mailed to whoever retired the bar, and goes on from an asker who has gone" {
  play(() => {
    Mills { kay, sam, mia } = two_mills()
    (ned, number) = (hired(sam, "ned"), list_bar(kay, 80, 1000))
    for asker in [copy kay, copy sam, mia, ned] {
      _ = deal(asker, asking(asker, number, 100), kay, :collected, "")
    }

    wait(1m)
    since = checkpoint()
    set_peer("smtp", :down)
    kay.send(retiring_of(kay, number))
    sam.send(Server.crew.remove(post_of(sam, "mia")))
    set_disabled("ned", true)
    wait(1m)
    set_peer("smtp", :ok)
    wait(20m)
    expect since.outgoing_calls("MAIL").size == 3
      and first_lines_to("sam", since) == List.filled(3, warning_about(1))
  })
}

test "retiring copes with the most cuts that a bar can have" {
  set_time_limit(2m)
  before = with_slivers(109_090)
  var db = copy before, tx = saved_state.fake_tx("kay", Moment.epoch())
  seen = Seen.of(Retirement { number: 1, touched: 109_092 })
  retire(fake_user("kay"), Moment.epoch(), edit db, edit tx, seen)
  saved_state.run_rules(before, db, edit tx)
  expect tx.broken_rule is none and request_lists.open(fake_user("sam"), db).is_empty()
}

// ## Through the page

test "a storekeeper who finds that a cut bar is another grade isn't led to grant it twice"
    with test_tabs {
  play(() => {
    Mills { kay, sam, .. } = two_mills()
    kay.send(Server.requests.agree(ask_for(sam, list_bar(kay, 80, 1000), 600), ""))
    tab = kay.open_tab("/bars/1")
    tab.click("Correct")
    tab.type(role(:field, "Grade"), "en19")
    tab.click("Save")
    expect tab.has_text(css("dialog"), "If they're wrong, retire it as wrongly described.")

    tab.click("Cancel")
    tab.click("Retire as wrongly described")
    tab.click("Retire it")
    expect tab.has_text(css(".alert"), "Measure what's there and list it anew")
    expect sam.send(Server.request_lists.open()).is_empty()
    expect kay.send(Server.bars.set_held_back(1, false)) fails e and e.kind is :invalid
  })
}

test "the confirmation counts the requests, and both shops then see the warning on just those"
    with test_tabs {
  play(() => {
    (kay, sam, eve) = three_keepers()
    _ = deal_from_wrong_bar(kay, sam, eve)
    (store, visit) = (kay.open_tab("/bars/1"), sam.open_tab("/bars/1"))
    expect not visit.is_visible("Retire as wrongly described")
    store.click("Retire as wrongly described")
    expect store.has_text(css("dialog"), "This touches 3 requests.")
    store.click("Cancel")
    expect sam.send(Server.bars.board()).size == 1
    store.click("Retire as wrongly described")
    store.click("Retire it")
    expect store.texts(css("main header .badge")) == ["Retired"]
    expect store.count(css("main header button")) == 0 and store.count(css(".cuts li")) == 2
    wait(15s)
    expect visit.texts(css(".alert")) == ["This bar was wrongly described, and has been retired."]
    store.click("your rack")
    expect store.is_visible("Your shop has no bars listed.")

    expect warned_in_history(kay) == ["Called off", "Collected", "Declined"]
    expect warned_in_history(sam) == ["Called off", "Declined"]
    expect warned_in_history(eve) == ["Collected"]
  })
}

fn warned_in_history(member: TestClient) -> List<Text> {
  tab = member.open_tab("/requests?show=history")
  rows = tab.texts(css("tbody tr")).filter(row => row.contains("The bar was wrongly described."))
  ["Called off", "Collected", "Declined", "Withdrawn"]
    .filter(outcome => rows.any(row => row.contains(outcome)))
    .map(outcome => Text(outcome))
}

test "a storekeeper reaches a used-up bar from the history, and is stopped if the count changes"
    with test_tabs {
  play(() => {
    (kay, sam, _) = three_keepers()
    waiting = ask_for(sam, list_bar(kay, 80, 500), 100)
    _ = deal(sam, asking(sam, 1, 500), kay, :collected, "")
    tab = kay.open_tab("/requests?show=history")
    tab.click("bar 1")
    tab.click("Retire as wrongly described")
    sam.send(Server.requests.withdraw(waiting))
    wait(15s)
    tab.click("Retire it")
    expect tab.texts(css("main header .badge")) == ["Used up"]
      and tab.has_text(css("body"), "changed")
    tab.click("Retire as wrongly described")
    expect tab.has_text(css("dialog"), "This touches 1 request.")
    tab.click("Retire it")
    expect tab.texts(css("main header .badge")) == ["Retired"]
  })
}
