// These play a scene twice, changing only a request, and fail if any route then sends an outsider
// something different. Unlike the proofs, they'd notice a mutation copying it into a shared row.
import server/scenarios { TestClient, anonymous }
import server/two_worlds
import ./account { joined, signed_in }
import ./crew { hired, post_of }
import ./main { play }
import ./mills { Mills, ask_for, asking, deal, length_of, list_bar, two_mills }
import ./request_rows { Status }
import ./reset { use_a_link }
import ./retiring { try_to_retire }
import ./shops { set_up_shop }

with scenarios

// A third shop's storekeeper comes first. The others are someone who is waiting to join North Mill,
// someone who has been removed from South Mill, the admin and a visitor.
fn outsiders_to(mills: Mills) -> List<TestClient> {
  (eve, abe, rex) = (joined("eve"), joined("abe"), hired(mills.sam, "rex"))
  _ = set_up_shop(eve, "East Mill")
  abe.send(Server.crew.ask_to_join(mills.kay.send(Server.shops.mine()).id))
  mills.sam.send(Server.crew.remove(post_of(mills.sam, "rex")))
  [eve, abe, rex, signed_in("admin"), anonymous()]
}

// The calls that `two_worlds` can't make up by itself.
fn pry(outsiders: [TestClient], number: Int) {
  eve = outsiders[0]
  eve.send(Server.requests.withdraw(ask_for(eve, number, length_of(eve, number))))
  for outsider in outsiders {
    use_a_link(outsider)
    try_to_retire(outsider, number)
  }
}

test "outsiders can't tell that there was a request, once it's declined or withdrawn" {
  set_time_limit(5m)
  status = each(Status.declined, :withdrawn)
  two_worlds.run(play, worlds => {
    mills = two_mills()
    (outsiders, number) = (outsiders_to(mills), list_bar(mills.kay, 80, 1000))
    request = asking(mills.mia, number, 600, is_urgent: true)
    _ = worlds.secretly(owner: mills.mia, outsiders, () => {
      deal(mills.mia, request, mills.kay, status, "It's bent.")
    })

    pry(outsiders, number)
  })
}

test "outsiders can't tell who a cut went to, what for, with what reply, or what became of it" {
  set_time_limit(5m)
  status = each(Status.agreed, :collected, :called_off)
  two_worlds.run(play, worlds => {
    (mills, wes) = (two_mills(), joined("wes"))
    _ = set_up_shop(wes, "West Mill", saw_width: 7)
    (outsiders, number) = (outsiders_to(mills), list_bar(mills.kay, 80, 1000))
    from_south = asking(mills.mia, number, 600, purpose: "Juice pump", is_urgent: true)
    from_west = asking(wes, number, 600, purpose: "Spare")
    _ = worlds.secretly_either(
      owner: mills.kay,
      outsiders,
      () => deal(mills.mia, from_south, mills.kay, status, "Come at four."),
      () => deal(wes, from_west, mills.kay, :agreed, "Bring a truck."),
    )

    pry(outsiders, number)
  })
}
