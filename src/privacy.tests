// These play a scene twice, changing only a request, and fail if any route then sends an outsider
// something different. Unlike the proofs, they'd notice a mutation copying it into a shared row.
import server/scenarios { TestClient, anonymous, checkpoint, wait }
import server/two_worlds
import ./account { joined, signed_in }
import ./crew { hired, post_of }
import ./main { play }
import ./mills {
  Mills, Neighbors, ask_for, asking, choosing, deal, length_of, list_bar, neighbors, two_mills,
}
import ./needs { ask_three_times, saving, try_to_ask_for_need }
import ./people { invited }
import ./ranking { pump_shaft }
import ./request_lists { ShownRequest }
import ./requests { Wanted }
import ./request_rows { Status }
import ./reset { use_a_link }
import ./retiring { try_to_retire }
import ./shops { set_up_shop }

with scenarios

// A third shop's storekeeper comes first. The others are someone who is waiting to join North Mill,
// someone who has been removed from South Mill, the admin and a visitor.
fn outsiders_to(mills: Mills) -> List<TestClient> {
  (eve, abe, rex) = (joined("eve"), joined("abe"), hired(mills.sam, "rex"))
  _ = set_up_shop(eve, "East Mill")
  abe.send(Server.crew.ask_to_join(mills.kay.send(Server.shops.mine()).id))
  mills.sam.send(Server.crew.remove(post_of(mills.sam, "rex")))
  [eve, abe, rex, signed_in("admin"), anonymous()]
}

// The calls that `two_worlds` can't make up by itself.
fn pry(outsiders: [TestClient], number: Int) {
  eve = outsiders[0]
  eve.send(Server.requests.withdraw(ask_for(eve, number, length_of(eve, number))))
  for outsider in outsiders {
    use_a_link(outsider)
    try_to_retire(outsider, number)
    try_to_ask_for_need(outsider, "guess", number)
  }
}

test "outsiders can't tell that there was a request, once it's declined or withdrawn" {
  set_time_limit(5m)
  status = each(Status.declined, :withdrawn)
  two_worlds.run(play, worlds => {
    mills = two_mills()
    (outsiders, number) = (outsiders_to(mills), list_bar(mills.kay, 80, 1000))
    request = asking(mills.mia, number, 600, is_urgent: true)
    _ = worlds.secretly(owner: mills.mia, outsiders, () => {
      deal(mills.mia, request, mills.kay, status, "It's bent.")
    })

    pry(outsiders, number)
  })
}

test "outsiders can't tell who a cut went to, what for, with what reply, or what became of it" {
  set_time_limit(5m)
  status = each(Status.agreed, :collected, :called_off)
  two_worlds.run(play, worlds => {
    (mills, wes) = (two_mills(), joined("wes"))
    _ = set_up_shop(wes, "West Mill", saw_width: 7)
    (outsiders, number) = (outsiders_to(mills), list_bar(mills.kay, 80, 1000))
    from_south = asking(mills.mia, number, 600, purpose: "Juice pump", is_urgent: true)
    from_west = asking(wes, number, 600, purpose: "Spare")
    _ = worlds.secretly_either(
      owner: mills.kay,
      outsiders,
      () => deal(mills.mia, from_south, mills.kay, status, "Come at four."),
      () => deal(wes, from_west, mills.kay, :agreed, "Bring a truck."),
    )

    pry(outsiders, number)
  })
}

// ## Needs

test "no other shop can tell that there's a need, or that its request is for one" {
  set_time_limit(5m)
  hides_need = each(true, false)
  two_worlds.run(play, worlds => {
    Mills { kay, mia, .. } = two_mills()
    (number, id) = (list_bar(kay, 80, 1000), mia.send(saving()))
    (seen, wanted) = (choosing(mia, number), Wanted { length: 610, purpose: "Pump shaft" })
    outsiders = [copy kay, signed_in("admin")]
    _ = if hides_need {
      worlds.secretly(owner: mia, outsiders, () => mia.post_call(saving("Roller")))
    } else {
      worlds.secretly_either(
        owner: mia,
        outsiders,
        () => mia.post_call(Server.needs.ask(id, seen, 610)),
        () => mia.post_call(Server.requests.ask(seen, pump_shaft, wanted)),
      )
    }

    for outsider in outsiders {
      use_a_link(outsider)
      try_to_retire(outsider, number)
      try_to_ask_for_need(outsider, id, number)
    }
  })
}

test "a supplier, staff and an applicant are refused a need just as if there were none" {
  play(() => {
    Neighbors { kay, sam, mia, .. } = neighbors()
    (abe, (clerk, _)) = (hired(sam, "abe", :applicant), invited("clerk", :staff))
    if each(true, false) { _ = set_up_shop(clerk, "West Mill") }
    ((id, _), seen) = (ask_three_times(mia), choosing(mia, 1))
    for outsider in [kay, clerk, abe] {
      [real, made_up] = [copy id, "0668a13e0d63000fd9c009eac046c977"].map(
        tried => [
          outsider.post_call(Server.needs.one(tried)),
          outsider.post_call(Server.needs.suggestions(tried)),
          outsider.post_call(Server.request_lists.for_need(tried)),
          outsider.post_call(Server.needs.ask(tried, seen, 610)),
          outsider.post_call(Server.needs.cancel(tried)),
        ].map(reply => (reply.status(), copy reply.body))
      ) else never
      expect real == made_up and real.all(it => it.0 is 403 | 404)
    }

    expect mia.send(Server.needs.one(id)).status is :open
  })
}

test "a supplier who loses out is sent just what they'd be for a plain request that's withdrawn" {
  play(() => {
    Neighbors { kay, eve, mia, .. } = neighbors()
    since = checkpoint()
    (id, asked) = ask_three_times(mia)
    wanted = Wanted { length: 610, purpose: "Pump shaft" }
    plain = mia.send(Server.requests.ask(choosing(mia, 1), pump_shaft, wanted))
    expect are_twins(kay.send(Server.request_lists.open()))
    expect eve.send(Server.request_lists.open())[0].shaft?.grade == :aisi_1045
    eve.send(Server.requests.agree(asked[1], ""))
    mia.send(Server.requests.withdraw(plain))
    expect are_twins(kay.send(Server.request_lists.closed()))
    sent = kay.post_call(Server.request_lists.closed()).body
    expect sent.contains("South Mill")
      and not ["1045", "East Mill", id, asked[1], asked[2]].any(it => sent.contains(it))
    wait(1m)
    mails = since.outgoing_calls("MAIL kay@example.com")
    expect mails.size == 2 and mails[0].body == mails[1].body
  })
}

// Whether there are two, which differ only in their ids and times.
fn are_twins(sent: [ShownRequest]) -> Bool {
  [one, other] = sent else return false
  one == ShownRequest { ..other, id: one.id, asked_at: one.asked_at, updated_at: one.updated_at }
}
