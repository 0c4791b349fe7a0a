import test_tabs { css, open_blank_tab }
import server/scenarios { TestClient, wait }
import ./account { joined, sign_in_by_form, signed_in }
import ./bars
import ./crew { hired }
import ./main { play }
import ./mills {
  Mills, Neighbors, ask_for, asking, correct, length_of, list_bar, neighbors, race, two_mills,
}
import ./request_lists
import ./search { pump_search }
import ./shops { set_up_shop }

with scenarios

test "a request holds no metal, and is settled only once" {
  play(() => {
    Mills { kay, sam, mia } = two_mills()
    number = list_bar(kay, 80, 1000)
    (first, second) = (ask_for(mia, number, 900), ask_for(mia, number, 900))
    expect length_of(mia, number) == 1000
    sam.send(Server.requests.withdraw(first))
    kay.send(Server.requests.decline(second, "It's bent."))
    expect kay.send(Server.requests.decline(first, "")) fails e
      and e.message == "That request has been withdrawn."
    expect mia.send(Server.requests.withdraw(second)) fails e
      and e.message == "That request has already been declined."
    expect mia.send(Server.request_lists.open()).is_empty()
    expect mia.send(Server.request_lists.closed()).map(it => it.reply) == ["", "It's bent."]
  })
}

test "a bar that has changed since it was shown isn't asked for" {
  play(() => {
    Mills { kay, mia, .. } = two_mills()
    number = list_bar(kay, 80, 1000)
    stale = asking(mia, number, 600)
    correct(kay, number, bar => { bar.length = 599 })
    expect mia.send(stale) fails e and e.message == "Only 599 mm of this bar is left."
    kay.send(Server.bars.set_held_back(number, true))
    expect mia.send(stale) fails e and e.message == "This bar has been taken off the board."
    correct(kay, number, bar => { bar.grade = :en3 })
    expect mia.send(stale) fails e and e.code == "changed_elsewhere"
  })
}

test "the server refuses a shaft that the search wouldn't have offered this bar for" {
  play(() => {
    Mills { kay, mia, .. } = two_mills()
    seen = Seen.of(Choice { number: list_bar(kay, 80, 1000), grade: :en8, diameter: 80 })
    fitting = Shaft {
      grade: :en8,
      diameter: 75,
      length: 600,
      turning_allowance: 5,
      cutting_allowance: 10,
    }

    for shaft in [Shaft { ..fitting, grade: :en24 }, Shaft { ..fitting, diameter: 76 }] {
      call = Server.requests.ask(seen, shaft, Wanted { length: 610, purpose: "Pump shaft" })
      expect mia.send(call) fails e and e.message == "Your shaft can't be made from this bar."
    }
  })
}

test "only the asking shop withdraws, and only the bar's storekeeper answers" {
  play(() => {
    Mills { kay, sam, mia } = two_mills()
    id = ask_for(mia, list_bar(kay, 80, 1000), 600)
    (nat, eve, admin) = (hired(kay, "nat"), joined("eve"), signed_in("admin"))
    _ = set_up_shop(eve, "East Mill")
    expect kay.send(Server.requests.withdraw(id)) fails e and e.kind is :forbidden
    expect eve.send(Server.requests.withdraw(id)) fails e and e.kind is :not_found
    for answer in [
      Server.requests.agree(id, ""),
      Server.requests.decline(id, ""),
      Server.requests.hand_over(id),
      Server.requests.call_off(id),
    ] {
      expect eve.send(answer) fails e and e.kind is :not_found
      for other in [copy mia, copy sam, copy nat, copy admin] {
        expect other.send(answer) fails e and e.kind is :forbidden
      }
    }
  })
}

// ## Agreeing

test "two halves don't come from one bar, since the owner's saw takes some" {
  play(() => {
    Mills { kay, sam, mia } = two_mills()
    number = list_bar(kay, 80, 1000)
    (first, second) = (ask_for(mia, number, 500), ask_for(sam, number, 500))
    kay.send(Server.requests.agree(first, ""))
    expect mia.send(Server.bars.board()).map(it => it.stock.length) == [497]
    expect kay.send(Server.requests.agree(second, "")) fails e
      and e.message == "Only 497 mm of this bar is left."
    expect kay.send(Server.requests.agree(first, "")) fails e
      and e.message.contains("already been agreed")
    expect mia.send(Server.requests.withdraw(first)) fails e
      and e.message.contains("already been agreed")
  })
}

test "a request can't be agreed while its bar is off the board, and can once it's put back" {
  play(() => {
    Neighbors { kay, mia, .. } = neighbors()
    agreeing = Server.requests.agree(ask_for(mia, 1, 610), "")
    kay.send(Server.bars.set_held_back(1, true))
    expect kay.send(agreeing) fails e and e.message == "This bar has been taken off the board."
    kay.send(Server.bars.set_held_back(1, false))
    kay.send(agreeing)
    expect mia.send(Server.bars.board()).first_where(it => it.number == 1)?.stock.length == 387
  })
}

test "the last piece is the whole bar, which then leaves the board" {
  play(() => {
    Mills { kay, mia, .. } = two_mills()
    number = list_bar(kay, 80, 1000)
    was = kay.send(Server.bars.one(number)).editable else never
    kay.send(Server.requests.agree(ask_for(mia, number, 998), ""))
    expect mia.send(Server.request_lists.open())[0].piece.length == 1000
    expect mia.send(Server.bars.board()).is_empty()
    expect ask_for(mia, number, 1) fails e and e.message == "This bar has been used up."
    expect kay.send(Server.bars.correct(number, calls.Edit.of(was, was))) fails e
      and e.message == "This bar has been used up."
  })
}

test "five requests are agreed at once, and only as many as fit are granted" {
  play(() => {
    Mills { kay, mia, .. } = two_mills()
    number = list_bar(kay, 80, 1000)
    keepers = [hired(kay, "kit", :storekeeper), kay]
    ids = List.filled_by(5, _ => ask_for(mia, number, 250))
    replies =
      race(List.filled_by(5, i => keepers[i % 2].new_call(Server.requests.agree(ids[i], ""))))
    expect replies.count(reply => reply.status() == 200) == 3
    expect replies.count(reply => reply.contains("Only 241 mm of this bar is left.")) == 2
    expect length_of(mia, number) == 241
    expect mia.send(Server.request_lists.open()).map(it => it.status is :agreed)
      == replies.map(reply => reply.status() == 200)
  })
}

test "if a request is agreed and withdrawn at once, the bar is cut only if the agreement wins" {
  play(() => {
    Mills { kay, mia, .. } = two_mills()
    number = list_bar(kay, 80, 1000)
    id = ask_for(mia, number, 250)
    racers = [
      kay.new_call(Server.requests.agree(id, "")),
      mia.new_call(Server.requests.withdraw(id)),
    ]
    won = race(racers).map(reply => reply.status() == 200)
    expect won[0] != won[1]
    expect length_of(mia, number) == if won[0] { 747 } else { 1000 }
  })
}

test "if two storekeepers agree to one request at once, it's cut once" {
  play(() => {
    Mills { kay, mia, .. } = two_mills()
    (kit, number) = (hired(kay, "kit", :storekeeper), list_bar(kay, 80, 1000))
    agreeing = Server.requests.agree(ask_for(mia, number, 250), "")
    replies = race([kay.new_call(agreeing), kit.new_call(agreeing)])
    expect replies.map(reply => reply.status()).sorted() == [200, 400]
    expect length_of(mia, number) == 747
  })
}

test "if a bar is cut and corrected at once, the later of the two is refused" {
  play(() => {
    Mills { kay, mia, .. } = two_mills()
    (kit, number) = (hired(kay, "kit", :storekeeper), list_bar(kay, 80, 1000))
    was = bars.BarDetails { grade: :en8, diameter: 80, length: 1000 }
    shortening = calls.Edit.of(was, bars.BarDetails { ..was, length: 300 })
    racers = [
      kay.new_call(Server.requests.agree(ask_for(mia, number, 600), "")),
      kit.new_call(Server.bars.correct(number, shortening)),
    ]
    won = race(racers).map(reply => reply.status() == 200)
    expect won[0] != won[1]
    expect length_of(mia, number) == if won[0] { 397 } else { 300 }
  })
}

test "a cut is made once, even if the server crashes or its disk fails" {
  play(() => {
    Mills { kay, mia, .. } = two_mills()
    number = list_bar(kay, 80, 1000)
    agreeing = Server.requests.agree(ask_for(mia, number, 250), "")
    same_call = kay.with_header("idempotency-key", "first-cut")
    _ = simulate(() => same_call.post_call(agreeing))
    same_call.send(agreeing)
    expect length_of(mia, number) == 747
    expect mia.send(Server.request_lists.open()).map(it => it.status) == [:agreed]
  })
}

test "promised metal doesn't come back by a correction, or by being called off" {
  play(() => {
    Mills { kay, mia, .. } = two_mills()
    number = list_bar(kay, 80, 1000)
    id = ask_for(mia, number, 600)
    expect kay.send(Server.requests.hand_over(id)) fails e
      and e.message.contains("hasn't been agreed")
    kay.send(Server.requests.agree(id, ""))
    expect correct(kay, number, bar => { bar.length = 1000 }) fails e
      and e.message.contains("leave 397 mm")
    expect correct(kay, number, bar => { bar.grade = :en3 }) fails e
      and e.message.contains("are fixed")
    kay.send(Server.requests.call_off(id))
    expect length_of(mia, number) == 397
    expect kay.send(Server.requests.hand_over(id)) fails e and e.message.contains("called off")
    correct(kay, number, bar => { bar.length = 390 })
    expect length_of(mia, number) == 390
  })
}

test "nobody is granted steel that turned out to be something else" {
  play(() => {
    Mills { kay, mia, .. } = two_mills()
    number = list_bar(kay, 80, 1000)
    id = ask_for(mia, number, 600)
    correct(kay, number, bar => { bar.grade = :en3 })
    expect kay.send(Server.requests.agree(id, "")) fails e
      and e.message == "This bar turned out to be EN3 Ø80 mm."
  })
}

// ## Through the page

test "a machinist asks for the best bar, and its remainder stays listed" with test_tabs {
  play(() => {
    Mills { kay, mia, .. } = two_mills()
    _ = [list_bar(kay, 100, 700), list_bar(kay, 80, 1000)]
    tab = mia.open_tab(pump_search)
    tab.click("Ask for a length of bar 2")
    expect tab.value("Length you need") == "610"
    tab.type("What it's for", "Juice pump")
    tab.click("The mill is stopped until this is made")
    tab.type("Length you need", "605")
    tab.click("Send the request")
    expect tab.is_visible("Your shaft needs at least 610 mm.")
    tab.type("Length you need", "650")
    expect tab.is_visible("347 mm stays listed")
    tab.click("Send the request")
    expect tab.is_visible("Juice pump, to finish at Ø75 × 600 mm")
      and tab.is_visible("Mill stopped")
    expect tab.attribute("See other bars", "href") == pump_search

    store = kay.open_tab("/requests")
    store.click("Agree")
    store.click("Agree the cut")
    tab.visit("/bars/2")
    expect tab.texts(css("h1")) == ["EN8 Ø80 × 347 mm"]
    expect tab.texts(css("figcaption span")) == ["650 mm granted", "3 mm sawn away", "347 mm left"]
    expect (tab.attribute(css(".bar .steel"), "style") else "").contains("width: 34.7%")
    expect tab.texts(css(".cuts div")) == ["650 mm, and 3 mm for the saw"]
  })
}

test "a request that another cut overtakes is told what's left" with test_tabs {
  play(() => {
    Mills { kay, sam, mia } = two_mills()
    rival = ask_for(sam, list_bar(kay, 80, 1000), 800)
    tab = mia.open_tab(each("/bars/1", pump_search))
    tab.click("Ask for a length of bar 1")
    tab.type("Length you need", "610")
    tab.type("What it's for", "Juice pump")
    tab.set_network(:late_request(2s))
    tab.click("Send the request")
    kay.send(Server.requests.agree(rival, ""))
    wait(4s)
    expect tab.has_text(css("body"), "Only 197 mm of this bar is left.")
    expect mia.send(Server.request_lists.open()).size == 1
  })
}

test "the drawing shows the length that the form would send, however it's written" with test_tabs {
  (language, typed, drawn) = each(
    ("en-US", "1,200", "Piece 1200 mm"),
    ("pt-BR", "650,5", "Piece 650.5 mm"),
    ("en-IN", "१२००", "Piece 1200 mm"),
    ("pt-BR", "1.200", ""),  // The form refuses this, since it could be two numbers.
  )

  play(() => {
    Mills { kay, mia, .. } = two_mills()
    _ = list_bar(kay, 80, 3000)
    tab = open_blank_tab()
    tab.set_language(language)
    tab.visit(each("/bars/1", pump_search))
    sign_in_by_form(tab, "mia", "a-password")
    tab.click("Ask for a length of bar 1")
    tab.type("Length you need", typed)
    expect (tab.texts(css("dialog figcaption span")).first() else "") == drawn
    tab.type("What it's for", "Juice pump")
    tab.click("Send the request")
    sent = mia.send(Server.request_lists.open()).first()
    expect (sent.map(it => Text("Piece {mm(it.piece.length)}")) else "") == drawn
  })
}
