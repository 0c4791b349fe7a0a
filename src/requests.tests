import server/scenarios
import ./account { joined, signed_in }
import ./bars
import ./crew { hired }
import ./main { play }
import ./mills { Mills, ask_for, asking, length_of, list_bar, two_mills }
import ./request_lists
import ./shops { set_up_shop }

with scenarios

fn correct(keeper: scenarios.TestClient, number: Int, make_edit: fn(edit bars.BarDetails)) {
  was = keeper.send(Server.bars.one(number)).editable else panic("it isn't theirs")
  var details = copy was
  make_edit(edit details)
  _ = keeper.send(Server.bars.correct(number, calls.Edit.of(was, details)))
}

test "a request holds no metal, and is settled only once" {
  play(() => {
    Mills { kay, sam, mia } = two_mills()
    number = list_bar(kay, 80, 1000)
    (first, second) = (ask_for(mia, number, 900), ask_for(mia, number, 900))
    expect length_of(mia, number) == 1000
    sam.send(Server.requests.withdraw(first))
    kay.send(Server.requests.decline(second, "It's bent."))
    expect kay.send(Server.requests.decline(first, "")) fails e
      and e.message == "That request has been withdrawn."
    expect mia.send(Server.requests.withdraw(second)) fails e
      and e.message == "That request has already been declined."
    expect mia.send(Server.request_lists.open()).is_empty()
    expect mia.send(Server.request_lists.closed()).map(it => it.reply) == ["", "It's bent."]
  })
}

test "a bar that has changed since it was shown isn't asked for" {
  play(() => {
    Mills { kay, mia, .. } = two_mills()
    number = list_bar(kay, 80, 1000)
    stale = asking(mia, number, 600)
    correct(kay, number, bar => { bar.length = 599 })
    expect mia.send(stale) fails e and e.message == "Only 599 mm of this bar is left."
    kay.send(Server.bars.set_held_back(number, true))
    expect mia.send(stale) fails e and e.message == "This bar has been taken off the board."
    correct(kay, number, bar => { bar.grade = :en3 })
    expect mia.send(stale) fails e and e.code == "changed_elsewhere"
  })
}

test "only the asking shop withdraws, and only the bar's storekeeper answers" {
  play(() => {
    Mills { kay, sam, mia } = two_mills()
    id = ask_for(mia, list_bar(kay, 80, 1000), 600)
    (nat, eve, admin) = (hired(kay, "nat"), joined("eve"), signed_in("admin"))
    _ = set_up_shop(eve, "East Mill")
    expect kay.send(Server.requests.withdraw(id)) fails e and e.kind is :forbidden
    expect eve.send(Server.requests.withdraw(id)) fails e and e.kind is :not_found
    for answer in [Server.requests.decline(id, "")] {
      expect eve.send(answer) fails e and e.kind is :not_found
      for other in [copy mia, copy sam, copy nat, copy admin] {
        expect other.send(answer) fails e and e.kind is :forbidden
      }
    }
  })
}
