import server/scenarios { anonymous, kill, start }
import ./account { joined }
import ./crew
import ./main { play }
import ./mills { Mills, length_of, list_bar, two_mills }

with scenarios

const offcut = BarDetails { grade: :en8, diameter: 80, length: 1000 }

test "a bar is listed once, even if the call is sent again after a crash" {
  play(() => {
    Mills { kay, mia, .. } = two_mills()
    same_call = kay.with_header("idempotency-key", "k1")
    expect same_call.send(Server.bars.add(offcut)) == 1
    kill()
    start([])
    expect same_call.send(Server.bars.add(offcut)) == 1
    expect mia.send(Server.bars.board()).map(it => it.number) == [1]
    expect mia.send(Server.bars.rack()).is_empty()
  })
}

test "a machinist and another shop's storekeeper can't change a bar" {
  play(() => {
    Mills { kay, sam, mia } = two_mills()
    number = sam.send(Server.bars.add(offcut))
    shortening = Server.bars.correct(number, Edit.of(offcut, BarDetails { ..offcut, length: 5 }))
    expect mia.send(Server.bars.add(offcut)) fails e and e.kind is :forbidden
    for other in [kay, mia] {
      expect not other.send(Server.bars.one(number)).may_edit
      expect other.send(shortening) fails e and e.kind is :forbidden
      expect other.send(Server.bars.set_held_back(number, true)) fails e and e.kind is :forbidden
    }

    _ = sam.send(shortening)
    expect length_of(sam, number) == 5
  })
}

test "nobody sees a bar until they've been let into a shop" {
  play(() => {
    (kay, abe) = (two_mills().kay, joined("abe"))
    number = list_bar(kay, 80, 1000)
    abe.send(Server.crew.ask_to_join(kay.send(Server.shops.mine()).id))
    expect anonymous().send(Server.bars.board()) fails e and e.kind is :signed_out
    for outsider in [abe, joined("new")] {
      expect outsider.send(Server.bars.board()) fails e and e.code == "no_shop"
      expect outsider.send(Server.bars.rack()) fails e and e.code == "no_shop"
      expect outsider.send(Server.bars.one(number)) fails e and e.code == "no_shop"
    }
  })
}

test "the server refuses an impossible size that the page would never send" {
  play(() => {
    kay = two_mills().kay
    for (length, status) in [("10", 200), ("0", 400), ("-5", 400), ("12000.01", 400)] {
      body: Text = `{"details":{"grade":"en8","diameter":80,"length":` + length + "}}"
      expect kay.post("/_calls/bars/add", body).status() == status
    }
  })
}
