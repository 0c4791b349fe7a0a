import calls { ExportCall }
import server/scenarios { TestClient, kill, start, stored_rows, wait }
import ./account { joined }
import ./main { play }
import ./mills { Neighbors, neighbors, race }
import ./ranking { pump_shaft }
import ./shops { set_up_shop }
import ./crew

with scenarios

// The call that saves the pump shaft as a need, with AISI 1045 as another grade.
pub fn saving(purpose: Str = "Pump shaft", is_urgent: Bool = false) -> ExportCall<Text> {
  Server.needs.save(pump_shaft, [:aisi_1045], Reason { purpose, is_urgent })
}

pub fn status_of(member: TestClient, id: Str) -> Status { member.send(Server.needs.one(id)).status }

test "a search is saved as the shop's need, which any of its people can cancel for good" {
  play(() => {
    Neighbors { kay, sam, mia, .. } = neighbors()
    reason = Reason { purpose: "Juice pump", is_urgent: true }
    id = mia.send(Server.needs.save(pump_shaft, [:en9, :en8, :en9], reason))
    kill()
    start([])
    need = sam.send(Server.needs.one(id))
    expect need.search == Search { shaft: pump_shaft, other_grades: [:en9] }
    expect need.purpose == "Juice pump" and need.is_urgent and need.saver == "mia"
    expect need.status is :open and kay.send(Server.needs.list()).is_empty()

    sam.send(Server.needs.cancel(id))
    expect status_of(mia, id) is :cancelled
    expect mia.send(Server.needs.cancel(id)) fails e
      and e.message == "This need has been cancelled."
    expect mia.send(Server.needs.save(pump_shaft, [:en3, :en9, :en19, :en24], reason)) fails e
      and e.message == "Name up to three other grades."
  })
}

test "two people can't both save a shop's thirtieth need" {
  set_time_limit(2m)
  play(() => {
    Neighbors { sam, mia, .. } = neighbors()
    for _ in 0..29 { _ = mia.send(saving()) }
    replies = race([sam.new_call(saving()), mia.new_call(saving())])
    expect replies.map(it => it.status()).sorted() == [200, 400]
    expect sam.send(Server.needs.list()).size == 30
  })
}

test "a shop that has only had needs is still removed when its last person leaves, and they go too" {
  play(() => {
    (mia, wes) = (neighbors().mia, joined("wes"))
    shop_id = set_up_shop(wes, "West Mill")
    _ = [mia.send(saving()), wes.send(saving())]
    wes.send(Server.needs.cancel(wes.send(saving())))
    wes.send(Server.crew.leave(shop_id))
    expect wes.send(Server.shops.directory()).size == 3
    expect stored_rows("needs").size == 1 and mia.send(Server.needs.list()).size == 1
  })
}
