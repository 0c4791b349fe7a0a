import test_tabs { css, role }
import server/scenarios { anonymous, kill, start }
import ./account { joined }
import ./crew
import ./main { play }
import ./mills { Mills, ask_for, length_of, list_bar, two_mills }
import ./requests

with scenarios

const offcut = BarDetails { grade: :en8, diameter: 80, length: 1000 }

test "a bar is listed once, even if the call is sent again after a crash" {
  play(() => {
    Mills { kay, mia, .. } = two_mills()
    same_call = kay.with_header("idempotency-key", "k1")
    expect same_call.send(Server.bars.add(offcut)) == 1
    kill()
    start([])
    expect same_call.send(Server.bars.add(offcut)) == 1
    expect mia.send(Server.bars.board()).map(it => it.number) == [1]
    expect mia.send(Server.bars.rack()).is_empty()
  })
}

test "a machinist and another shop's storekeeper can't change a bar" {
  play(() => {
    Mills { kay, sam, mia } = two_mills()
    number = sam.send(Server.bars.add(offcut))
    shortening = Server.bars.correct(number, Edit.of(offcut, BarDetails { ..offcut, length: 5 }))
    expect mia.send(Server.bars.add(offcut)) fails e and e.kind is :forbidden
    for other in [kay, mia] {
      expect other.send(Server.bars.one(number)).editable is none
      expect other.send(shortening) fails e and e.kind is :forbidden
      expect other.send(Server.bars.set_held_back(number, true)) fails e and e.kind is :forbidden
    }

    _ = sam.send(shortening)
    expect length_of(sam, number) == 5
  })
}

test "nobody sees a bar until they've been let into a shop" {
  play(() => {
    (kay, abe) = (two_mills().kay, joined("abe"))
    number = list_bar(kay, 80, 1000)
    abe.send(Server.crew.ask_to_join(kay.send(Server.shops.mine()).id))
    expect anonymous().send(Server.bars.board()) fails e and e.kind is :signed_out
    for outsider in [abe, joined("new")] {
      expect outsider.send(Server.bars.board()) fails e and e.code == "no_shop"
      expect outsider.send(Server.bars.rack()) fails e and e.code == "no_shop"
      expect outsider.send(Server.bars.one(number)) fails e and e.code == "no_shop"
    }
  })
}

test "the server refuses an impossible size that the page would never send" {
  play(() => {
    kay = two_mills().kay
    for (length, status) in [("10", 200), ("0", 400), ("-5", 400), ("12000.01", 400)] {
      body: Text = `{"details":{"grade":"en8","diameter":80,"length":` + length + "}}"
      expect kay.post("/_calls/bars/add", body).status() == status
    }
  })
}

test "a correction from before a cut doesn't overwrite the remainder" {
  play(() => {
    Mills { kay, mia, .. } = two_mills()
    number = kay.send(Server.bars.add(offcut))
    kay.send(Server.requests.agree(ask_for(mia, number, 100), ""))
    stale = Server.bars.correct(number, Edit.of(offcut, BarDetails { ..offcut, length: 800 }))
    expect kay.send(stale) fails e and e.code == "changed_elsewhere"
    expect length_of(kay, number) == 897
  })
}

// ## Through the page

test "a storekeeper lists a bar, corrects it, and takes it off the board" with test_tabs {
  play(() => {
    Mills { kay, mia, .. } = two_mills()
    tab = kay.open_tab("/rack")
    expect tab.is_visible("Your shop has no bars listed.")
    tab.type(role(:field, "Grade"), "en19")
    tab.type(role(:field, "Diameter"), "63.5")
    tab.type(role(:field, "Length"), "0")
    tab.click("List it")
    expect tab.is_visible("Enter a length above 0, up to 12,000 mm.")
    tab.type(role(:field, "Length"), "1000")
    tab.type(role(:field, "Kept at"), "Rack B")
    tab.click("List it")
    expect tab.texts(css("tbody td"))
      == ["Bar 1", "EN19", "Ø63.5 mm", "1000 mm", "24.9 kg", "Rack B", "On the board"]

    tab.click("Bar 1")
    tab.click("Correct")
    tab.type(role(:field, "Length"), "400")
    tab.click("Save")
    expect tab.texts(css("h1")) == ["EN19 Ø63.5 × 400 mm"]
    expect tab.texts(css(".facts dd")) == ["9.94 kg", "3 mm", "555 0101", "Mar 1, 2027", "Rack B"]

    tab.click("Take off the board")
    expect mia.send(Server.bars.board()).is_empty()
    tab.click("Put back on the board")
    expect mia.send(Server.bars.board()).size == 1
  })
}

test "the board and the rack add up only what's on offer" with test_tabs {
  play(() => {
    Mills { kay, sam, mia } = two_mills()
    _ = [list_bar(kay, 100, 1000, grade: :en24), list_bar(sam, 100, 500), list_bar(kay, 50, 2000)]
    sam.send(Server.bars.set_held_back(list_bar(sam, 200, 1000), true))

    tab = mia.open_tab("/bars")
    expect tab.texts(css(".stats dd")) == ["3", "123.3 kg", "2"]
    expect tab.texts(css("tbody a")) == ["Bar 3", "Bar 2", "Bar 1"]
    tab.click("Our rack")
    expect tab.is_visible("South Mill has 1 bar on the board, weighing 30.8 kg.")
    expect tab.texts(css("tbody a")) == ["Bar 2", "Bar 4"] and not tab.is_visible("List it")
  })
}
