import test_tabs { css, in_row }
import server/backend { fake_user }
import server/scenarios { becomes_true, wait }
import ../share/sizes { Length, Stretch, mm }
import ./bar_rows { Bar, Cut }
import ./bars
import ./crew { hired }
import ./main { play }
import ./mills { Mills, ask_for, asking, length_of, list_bar, two_mills }
import ./request_rows { Ask }
import ./requests
import ./search
import ./sample_rows { cut_for, north_bar, sample_state, sams_ask, set_request }
import ./to_do

with scenarios

test "a storekeeper picks between rival requests, and each asker sees what happened"
    with test_tabs {
  play(() => {
    Mills { kay, sam, mia } = two_mills()
    number = list_bar(kay, 80, 1000)
    _ = sam.send(asking(sam, number, 500, purpose: "Spare"))
    _ = mia.send(asking(mia, number, 397, purpose: "Pin"))
    _ = mia.send(asking(mia, number, 600, purpose: "Juice pump", is_urgent: true))
    (store, bench) = (kay.open_tab("/requests"), mia.open_tab("/requests"))
    expect store.is_visible("Asked of us (3)") and store.is_visible("We asked (0)")
    expect store.texts(css(".purpose")) == ["Juice pump", "Spare", "Pin"]
    expect store.texts(css(".alert"))
      == List.filled(2, "Agreeing leaves too little of this bar for 1 other request.")

    store.type(in_row("Juice pump", "Reply"), "Come at four.")
    store.click(in_row("Juice pump", "Agree"))
    expect store.is_visible("Give South Mill 600 mm of bar 1?")
    store.click("Agree the cut")
    expect store.is_disabled(in_row("Spare", "Agree"))
    expect becomes_true(
      15s,
      () => bench.texts(css(".request .status")) == ["Agreed", "Waiting", "Waiting"],
    )
    expect bench.texts(css(".alert")) == [
      "This piece is yours to collect. The storekeeper wrote: “Come at four.”",
      "Only 397 mm of this bar is left. The request can't be agreed.",
    ]
    expect bench.is_visible("EN8 Ø80 × 600 mm from bar 1")
    expect bench.is_visible("From North Mill, Sangli · 555 0101")
      and store.is_visible("For South Mill, Sangli · 555 0101")

    store.type(in_row("Spare", "Reply"), "Sorry.")
    store.click(in_row("Spare", "Decline"))
    wait(1m)
    bench.click(in_row("Pin", "Withdraw"))
    wait(1m)
    store.click("Mark as collected")
    bench.click("History")
    expect bench.texts(css(".outcome")) == ["Collected", "Withdrawn", "Declined"]
      and bench.is_visible("Sorry.")
  })
}

test "the history weighs only what has passed between two shops" with test_tabs {
  play(() => {
    Mills { kay, sam, mia } = two_mills()
    (north, south) = (list_bar(kay, 100, 6000), list_bar(sam, 100, 6000))
    for (keeper, id) in [
      (copy kay, ask_for(mia, north, 1000)),
      (copy kay, ask_for(kay, north, 300)),
      (copy sam, ask_for(kay, south, 100)),
    ] {
      keeper.send(Server.requests.agree(id, ""))
      keeper.send(Server.requests.hand_over(id))
    }

    kay.send(Server.requests.agree(ask_for(mia, north, 700), ""))
    tab = kay.open_tab("/requests")
    tab.click("It won't be collected")
    tab.click("Call it off")
    expect tab.is_visible("Nobody is waiting for your steel.")
    tab.click("History")
    expect tab.texts(css(".stats dd")) == ["61.7 kg", "6.17 kg"]
  })
}

test "Agree cuts once whatever the network does, and a machinist isn't offered it" with test_tabs {
  play(() => {
    Mills { kay, mia, .. } = two_mills()
    number = list_bar(kay, 80, 1000)
    _ = ask_for(mia, number, 100)
    bench = hired(kay, "nat").open_tab("/requests?show=incoming")
    expect bench.is_visible("897 mm stays listed") and not bench.is_visible("Agree")

    tab = kay.open_tab("/requests")
    tab.click("Agree")
    tab.click("Cancel")
    expect length_of(kay, number) == 1000
    tab.click("Agree")
    tab.set_network(each(:lost_request(1), :lost_reply(1), :repeat(5s)))
    tab.click("Agree the cut")
    wait(45s)
    expect length_of(kay, number) == 897 and tab.is_visible("Agreed")
  })
}

test "a storekeeper whose Agree is overtaken by a withdrawal is told, and cuts nothing"
    with test_tabs {
  play(() => {
    Mills { kay, mia, .. } = two_mills()
    id = ask_for(mia, list_bar(kay, 80, 1000), 100)
    tab = kay.open_tab("/requests")
    tab.click("Agree")
    (is_sent, message) =
      each((true, "That request has been withdrawn."), (false, "changed before you could answer"))
    if is_sent {
      tab.set_network(:late_request(2s))
      tab.click("Agree the cut")
    }

    mia.send(Server.requests.withdraw(id))
    expect becomes_true(15s, () => tab.has_text(css("body"), message))
    expect length_of(kay, 1) == 1000
  })
}

test "requests for different bars aren't rivals, and the asker sees the owner's saw"
    with test_tabs {
  play(() => {
    Mills { kay, mia, .. } = two_mills()
    _ = [ask_for(mia, list_bar(kay, 80, 1000), 900), ask_for(mia, list_bar(kay, 80, 901), 900)]
    expect kay.open_tab("/requests").count(css(".alert")) == 0
    expect mia.open_tab("/requests").texts(css("figcaption span"))
      == ["Piece 900 mm", "Saw 3 mm", "97 mm stays listed", "The whole bar, 901 mm, with no cut"]
  })
}

// The sample, in which South has been granted this many of the smallest pieces from bar 1.
pub fn with_slivers(count: Int) -> State {
  var db = sample_state(), cuts: List<Cut> = []
  ask = Ask { ..sams_ask, length: 0.01 }
  for i in 0..count {
    set_request(edit db, "sliver {i}", if i % 2 == 0 { :agreed } else { :collected }, ask)
    cuts.push(cut_for("sliver {i}", 0.01, 0.1))
  }

  db.bars.put(1, Bar { ..north_bar(), length: 0.1, uncut_length: 12_000, cuts })
  db
}

// Anyone can make such a bar. A query whose work grows faster than its rows runs out of time here.
test "each query about bars or requests copes with the most cuts that a bar can have" {
  set_time_limit(2m)
  (db, sam, kay) = (with_slivers(109_090), fake_user("sam"), fake_user("kay"))
  expect open(sam, db).size == 54_547 and closed(kay, db).size == 54_545
  expect to_do.counts(kay, db).requests == 2
  expect bars.cuts(sam, db, 1).size == 109_090 and bars.one(sam, db, 1).stock.length == 0.1
  expect bars.board(sam, db).size == 1 and bars.rack(kay, db).size == 1
  pin = Shaft { grade: :en8, diameter: 1, length: 0.1, turning_allowance: 0, cutting_allowance: 0 }
  expect search.suggest(sam, db, pin).suggestions.size == 1
  expect search.grades_on_offer(sam, db).size == 1
}

// Agrees to Mia's request through the page. Returns what Kay was asked, and the piece that Mia got.
fn question_and_piece(bar_length: Length, wanted: Length) -> (List<Text>, Stretch) {
  Mills { kay, mia, .. } = two_mills()
  _ = ask_for(mia, list_bar(kay, 80, bar_length), wanted)
  tab = kay.open_tab("/requests")
  tab.click("Agree")
  question = tab.texts(css("dialog h2"))
  tab.click("Agree the cut")
  (question, mia.send(Server.request_lists.open())[0].piece.length)
}

test "a storekeeper who is about to give a whole bar is asked about all of it" with test_tabs {
  play(() => {
    (question, piece) = question_and_piece(1000, 998)
    expect question == ["Give South Mill 1000 mm of bar 1?"] and piece == 1000
  })
}

test "a storekeeper is asked about just the piece that's then granted, however little is spare"
    with test_tabs {
  spare: Stretch = each(0, 0.01, 2.99, 3, 3.01, 400)
  play(() => {
    (question, piece) = question_and_piece(600 + spare, 600)
    expect question == ["Give South Mill {mm(piece)} of bar 1?"]
  })
}
