import calls { ExportCall }
import server/scenarios { TestClient, checkpoint, kill, start, stored_rows, wait }
import ./account { joined }
import ./mailboxes { first_lines_to, warning_about }
import ./main { play }
import ./mills { Neighbors, ask_for, choosing, length_of, list_bar, neighbors, race }
import ./request_lists
import ./retiring { retiring_of }
import ./ranking { pump_shaft }
import ./shops { set_up_shop }
import ./crew

with scenarios

// The call that saves the pump shaft as a need, with AISI 1045 as another grade.
pub fn saving(purpose: Str = "Pump shaft", is_urgent: Bool = false) -> ExportCall<Text> {
  Server.needs.save(pump_shaft, [:aisi_1045], Reason { purpose, is_urgent })
}

// The call that asks for a length of a bar for a need, as the member sees that bar now.
pub fn asking_for_need(
  member: TestClient,
  id: Str,
  number: Int,
  length: Length = 610,
) -> ExportCall<Text> {
  Server.needs.ask(id, choosing(member, number), length)
}

// An outsider asks for a need that isn't theirs.
pub fn try_to_ask_for_need(outsider: TestClient, id: Str, number: Int) {
  seen = Seen.of(Choice { number, grade: :en8, diameter: 80 })
  expect outsider.send(Server.needs.ask(id, seen, 610)) fails _
}

// Mia saves the need, and asks for 610 mm of bars 1, 2 and 4. Returns its id, and then theirs.
pub fn ask_three_times(mia: TestClient) -> (Text, List<Text>) {
  id = mia.send(saving())
  (copy id, [1, 2, 4].map(number => mia.send(asking_for_need(mia, id, number))))
}

fn request_statuses(member: TestClient, id: Str) -> List<request_lists.Status> {
  member.send(Server.request_lists.for_need(id)).map(it => it.status)
}

pub fn status_of(member: TestClient, id: Str) -> Status { member.send(Server.needs.one(id)).status }

test "a search is saved as the shop's need, which any of its people can cancel for good" {
  play(() => {
    Neighbors { kay, sam, mia, .. } = neighbors()
    reason = Reason { purpose: "Juice pump", is_urgent: true }
    id = mia.send(Server.needs.save(pump_shaft, [:en9, :en8, :en9], reason))
    kill()
    start([])
    need = sam.send(Server.needs.one(id))
    expect need.search == Search { shaft: pump_shaft, other_grades: [:en9] }
    expect need.purpose == "Juice pump" and need.is_urgent and need.saver == "mia"
    expect need.status is :open and kay.send(Server.needs.list()).is_empty()

    sam.send(Server.needs.cancel(id))
    expect status_of(mia, id) is :cancelled
    expect mia.send(Server.needs.cancel(id)) fails e
      and e.message == "This need has been cancelled."
    expect mia.send(Server.needs.save(pump_shaft, [:en3, :en9, :en19, :en24], reason)) fails e
      and e.message == "Name up to three other grades."
  })
}

test "two people can't both save a shop's thirtieth need" {
  set_time_limit(2m)
  play(() => {
    Neighbors { sam, mia, .. } = neighbors()
    for _ in 0..29 { _ = mia.send(saving()) }
    replies = race([sam.new_call(saving()), mia.new_call(saving())])
    expect replies.map(it => it.status()).sorted() == [200, 400]
    expect sam.send(Server.needs.list()).size == 30
  })
}

test "a shop that has only had needs is still removed when its last person leaves, and they go too" {
  play(() => {
    (mia, wes) = (neighbors().mia, joined("wes"))
    shop_id = set_up_shop(wes, "West Mill")
    _ = [mia.send(saving()), wes.send(saving())]
    wes.send(Server.needs.cancel(wes.send(saving())))
    wes.send(Server.crew.leave(shop_id))
    expect wes.send(Server.shops.directory()).size == 3
    expect stored_rows("needs").size == 1 and mia.send(Server.needs.list()).size == 1
  })
}

// ## Asking for it

test "one agreement meets the need and withdraws its other requests, with no mail about those" {
  play(() => {
    Neighbors { kay, eve, sam, mia } = neighbors()
    (id, asked) = ask_three_times(mia)
    (plain, (other_id, _)) = (ask_for(mia, 1, 610), ask_three_times(sam))
    wait(1m)
    since = checkpoint()
    eve.send(Server.requests.agree(asked[1], ""))
    expect status_of(mia, id) == :met(asked[1])
    expect sam.send(Server.request_lists.for_need(id)).map(it => (it.status, it.cause))
      == [(:withdrawn, some(:need_met)), (:agreed, none), (:withdrawn, some(:need_met))]
    expect [1, 2, 4].map(number => length_of(mia, number)) == [1000, 87, 800]
    expect kay.send(Server.requests.agree(asked[0], "")) fails e
      and e.message == "That request has been withdrawn."
    is_met = "A piece has already been agreed for this need."
    expect mia.send(asking_for_need(mia, id, 4)) fails e and e.message == is_met
    expect sam.send(Server.needs.cancel(id)) fails e and e.message == is_met
    wait(1m)
    expect since.outgoing_calls("MAIL").size == 1
      and first_lines_to("mia", since) == ["Your piece of bar 2 has been agreed."]

    // The shop's other requests have nothing to do with it.
    expect request_statuses(sam, other_id) == [:waiting, :waiting, :waiting]
    kay.send(Server.requests.agree(plain, ""))
  })
}

test "of two storekeepers who agree at once, exactly one cuts their bar" {
  play(() => {
    Neighbors { kay, eve, mia, .. } = neighbors()
    (id, asked) = ask_three_times(mia)
    replies = race([
      kay.new_call(Server.requests.agree(asked[0], "")),
      eve.new_call(Server.requests.agree(asked[2], "")),
    ])
    outcome = (
      replies.map(it => it.status()),
      [1, 2, 4].map(number => length_of(mia, number)),
      request_statuses(mia, id),
    )
    expect outcome == ([200, 400], [387, 700, 800], [:agreed, :withdrawn, :withdrawn])
      or outcome == ([400, 200], [1000, 700, 187], [:withdrawn, :withdrawn, :agreed])
  })
}

test "a need that's cancelled as a piece is agreed ends up with no cut, or met with one" {
  play(() => {
    Neighbors { kay, sam, mia, .. } = neighbors()
    (id, asked) = ask_three_times(mia)
    replies = race([
      sam.new_call(Server.needs.cancel(id)),
      kay.new_call(Server.requests.agree(asked[0], "")),
    ])
    outcome = (
      replies.map(it => it.status()),
      status_of(mia, id),
      length_of(mia, 1),
      request_statuses(mia, id),
    )
    expect outcome == ([200, 400], :cancelled, 1000, [:withdrawn, :withdrawn, :withdrawn])
      or outcome == ([400, 200], :met(asked[0]), 387, [:agreed, :withdrawn, :withdrawn])
  })
}

test "a request that's made as the need is met doesn't stay waiting" {
  play(() => {
    Neighbors { kay, sam, mia, .. } = neighbors()
    id = mia.send(saving())
    first = mia.send(asking_for_need(mia, id, 1))
    replies = race([
      sam.new_call(asking_for_need(sam, id, 4)),
      kay.new_call(Server.requests.agree(first, "")),
    ])
    outcome = (replies.map(it => it.status()), request_statuses(mia, id))
    expect outcome == ([200, 200], [:agreed, :withdrawn]) or outcome == ([400, 200], [:agreed])
  })
}

test "a need is open again if its piece is called off, and finished for good once it's collected" {
  play(() => {
    Neighbors { kay, eve, sam, mia } = neighbors()
    (id, asked) = ask_three_times(mia)
    eve.send(Server.requests.agree(asked[1], ""))
    eve.send(Server.requests.call_off(asked[1]))
    expect status_of(mia, id) is :open and length_of(mia, 2) == 87
    expect request_statuses(mia, id) == [:withdrawn, :called_off, :withdrawn]

    kay.send(Server.requests.agree(sam.send(asking_for_need(sam, id, 1)), ""))
    kay.send(retiring_of(kay, 1))
    expect status_of(mia, id) is :open

    last = mia.send(asking_for_need(mia, id, 4))
    eve.send(Server.requests.agree(last, ""))
    eve.send(Server.requests.hand_over(last))
    expect status_of(mia, id) == :finished(last)
    mia.send(Server.crew.leave(mia.send(Server.shops.mine()).id))
    wait(1m)
    since = checkpoint()
    eve.send(retiring_of(eve, 4))
    wait(1m)
    expect since.outgoing_calls("MAIL").size == 1
      and first_lines_to("sam", since) == [warning_about(4)]
    expect status_of(sam, id) == :finished(last)
    expect request_statuses(sam, id)
      == [:withdrawn, :called_off, :withdrawn, :called_off, :collected]
    expect sam.send(Server.needs.cancel(id)) fails e and e.message == "This need is finished."
  })
}

test "a request for a need has to suit it, and only five wait, one for each bar" {
  play(() => {
    Neighbors { kay, eve, sam, mia } = neighbors()
    (sixth, seventh, eighth) =
      (list_bar(kay, 80, 900), list_bar(kay, 80, 900), list_bar(kay, 80, 900))
    id = mia.send(saving("Juice pump", is_urgent: true))
    first = mia.send(asking_for_need(mia, id, 1))
    check_refused(mia, asking_for_need(mia, id, each(3, 5)), "can't be made from this bar")
    check_refused(mia, asking_for_need(mia, id, 4, length: 609.99), "needs at least 610 mm")
    check_refused(sam, asking_for_need(sam, id, 1, length: 700), "already waiting")
    for number in [2, 4, sixth, seventh] { _ = sam.send(asking_for_need(sam, id, number)) }
    check_refused(mia, asking_for_need(mia, id, eighth), "can have 5 requests waiting")
    expect eve.send(Server.request_lists.open()).map(it => (it.purpose[..], it.is_urgent))
      == [("Juice pump", true), ("Juice pump", true)]

    kay.send(Server.requests.decline(first, ""))
    _ = mia.send(asking_for_need(mia, id, eighth))
    expect request_statuses(mia, id)
      == [:declined, :waiting, :waiting, :waiting, :waiting, :waiting]
    wait(1m)
    since = checkpoint()
    sam.send(Server.needs.cancel(id))
    expect mia.send(Server.request_lists.for_need(id))[1..].map(it => (it.status, it.cause))
      == List.filled(5, (:withdrawn, some(:need_cancelled)))
    check_refused(mia, asking_for_need(mia, id, 1), "has been cancelled")
    expect since.outgoing_calls("MAIL").is_empty()
  })
}

// The call has to be refused for that reason, and mail nobody.
fn check_refused(member: TestClient, call: ExportCall<Text>, reason: Str) {
  wait(1m)
  since = checkpoint()
  expect member.send(call) fails e and e.kind is :invalid and e.message.contains(reason)
  wait(1m)
  expect since.outgoing_calls("MAIL").is_empty()
}

test "a need's requests count toward the fifty a day, and are refused after them" {
  play(() => {
    mia = neighbors().mia
    id = mia.send(saving())
    for _ in 0..49 { _ = ask_for(mia, 4, 10) }
    _ = mia.send(asking_for_need(mia, id, 2))
    check_refused(mia, asking_for_need(mia, id, 4), "50 requests of another in 24 hours")
  })
}

test "a shop with thirty needs open or met saves another only once one is finished or cancelled" {
  play(() => {
    Neighbors { kay, sam, mia, .. } = neighbors()
    ids = List.filled_by(30, _ => mia.send(saving()))
    piece = mia.send(asking_for_need(mia, ids[0], 1))
    kay.send(Server.requests.agree(piece, ""))
    check_refused(sam, saving(), "can have 30 needs")
    _ = kay.send(saving())
    if each(true, false) {
      kay.send(Server.requests.hand_over(piece))
    } else {
      sam.send(Server.needs.cancel(ids[1]))
    }

    _ = sam.send(saving())
    check_refused(sam, saving(), "can have 30 needs")
  })
}
