import server/scenarios { Checkpoint, TestClient, checkpoint, set_peer, wait }
import ./crew { hired, post_of }
import ./mailboxes { first_lines_to }
import ./main { play }
import ./mills { Mills, ask_for, asking, deal, list_bar, set_disabled, two_mills }
import ./request_rows { Status }
import ./requests
import ./shops { set_up_shop }

with scenarios

test "the storekeeper hears of a request, and the asker of its answer" {
  play(() => {
    Mills { kay, mia, .. } = two_mills()
    (_, number, since) = (hired(kay, "nat"), list_bar(kay, 80, 1000), checkpoint())
    kay.send(Server.requests.agree(mia.send(asking(mia, number, 100, is_urgent: true)), ""))
    wait(1m)
    kay.send(Server.requests.decline(ask_for(mia, number, 100), ""))
    kay.send(Server.requests.agree(ask_for(kay, number, 100), ""))
    wait(1m)
    expect first_lines_to("kay", since)
      == ["A stopped mill needs a length of bar 1.", "You've been asked for a length of bar 1."]
    expect first_lines_to("mia", since)
      == ["Your piece of bar 1 has been agreed.", "Your request for bar 1 was declined."]
    expect first_lines_to("nat", since).is_empty() and first_lines_to("sam", since).is_empty()
  })
}

test "someone who has left a shop hears no more of its requests" {
  play(() => {
    Mills { kay, mia, .. } = two_mills()
    (id, since) = (ask_for(mia, list_bar(kay, 80, 1000), 100), checkpoint())
    mia.send(Server.crew.leave(mia.send(Server.shops.mine()).id))
    kay.send(Server.requests.agree(id, ""))
    wait(1m)
    expect first_lines_to("mia", since).is_empty()
  })
}

test "the asker hears of a call-off, and no mail or log says who asked, why, or the reply" {
  play(() => {
    Mills { kay, mia, .. } = two_mills()
    (number, since) = (list_bar(kay, 80, 1000), checkpoint())
    id = mia.send(asking(mia, number, 100, purpose: "Juice pump"))
    kay.send(Server.requests.agree(id, "Come at four"))
    wait(1m)
    kay.send(Server.requests.call_off(id))
    expect kay.send(Server.requests.decline(id, "Come at four")) fails e and e.kind is :invalid
    wait(1m)
    expect first_lines_to("mia", since)
      == ["Your piece of bar 1 has been agreed.", "Your piece of bar 1 has been called off."]
    expect since.places_reached("bar 1 has been called off") == [:mail("mia@example.com")]
    for secret in ["South Mill", "Juice pump", "Come at four"] {
      expect since.places_reached(secret).is_empty()
    }
  })
}

type Exit = waiting | moved | disabled

test "no asker is mailed who is waiting to be let in again, works elsewhere now, or is disabled" {
  play(() => {
    Mills { kay, sam, mia } = two_mills()
    (id, since) = (ask_for(mia, list_bar(kay, 80, 1000), 100), checkpoint())
    post = post_of(sam, "mia")
    match each(Exit.waiting, :moved, :disabled) {
      :waiting => sam.send(Server.crew.set_job(post, :applicant))
      :moved => {
        sam.send(Server.crew.remove(post))
        _ = set_up_shop(mia, "East Mill")
      }
      :disabled => set_disabled("mia", true)
    }

    kay.send(Server.requests.agree(id, ""))
    wait(1m)
    expect first_lines_to("mia", since).is_empty()
  })
}

// ## Mail that's held up

test "an asker isn't told that a piece is agreed after it has been called off" {
  play(() => {
    Mills { kay, mia, .. } = two_mills()
    (id, since) = (ask_for(mia, list_bar(kay, 80, 1000), 100), checkpoint())
    set_peer("smtp", :down)
    kay.send(Server.requests.agree(id, ""))
    wait(20m)
    set_peer("smtp", :ok)
    kay.send(Server.requests.call_off(id))
    wait(1h)
    expect first_lines_to("mia", since).last() == "Your piece of bar 1 has been called off."
  })
}

test "an asker who is removed while their mail waits doesn't get it" {
  play(() => {
    Mills { kay, sam, mia } = two_mills()
    (id, since) = (ask_for(mia, list_bar(kay, 80, 1000), 100), checkpoint())
    set_peer("smtp", :down)
    kay.send(Server.requests.agree(id, ""))
    sam.send(Server.crew.remove(post_of(sam, "mia")))
    wait(1m)
    set_peer("smtp", :ok)
    wait(1h)
    expect first_lines_to("mia", since).is_empty()
  })
}

type Mover = nobody | asker | keeper
type Move = removed | made_applicant | made_machinist | changed_sides

// Mia asks, and Kit is one of the two storekeepers who are asked. Both start as storekeepers.
test "mail that was held up goes to just those whom it still concerns, and is still true" {
  set_time_limit(5m)
  status = each(Status.waiting, :agreed, :declined, :withdrawn, :collected, :called_off)
  mover = each(Mover.nobody, :asker, :keeper)
  how = if mover is :nobody { Move.removed } else { Move.all[each(0..Move.all.size)] }
  play(() => {
    Mills { kay, sam, mia } = two_mills()
    sam.send(Server.crew.set_job(post_of(sam, "mia"), :storekeeper))
    kit = hired(kay, "kit", :storekeeper)
    (request, since) = (asking(mia, list_bar(kay, 80, 1000), 100), checkpoint())
    set_peer("smtp", :down)
    _ = deal(mia, request, kay, status, "")
    if mover is :asker { move_person(mia, "mia", how, sam, kay) }
    if mover is :keeper { move_person(kit, "kit", how, kay, sam) }
    wait(1m)
    set_peer("smtp", :ok)
    wait(20m)

    asked: List<Text> = ["You've been asked for a length of bar 1."]
    answer: List<Text> = match status {
      :waiting | :withdrawn => []
      :agreed | :collected => ["Your piece of bar 1 has been agreed."]
      :declined => ["Your request for bar 1 was declined."]
      :called_off => ["Your piece of bar 1 has been called off."]
    }

    has_left = mover is :asker and how is not :made_machinist
    expect first_lines_to("kay", since) == asked
    expect first_lines_to("kit", since) == if mover is :keeper { [] } else { asked }
    expect first_lines_to("mia", since) == if has_left { [] } else { answer }
  })
}

fn move_person(person: TestClient, name: Str, how: Move, keeper: TestClient, rival: TestClient) {
  post = post_of(keeper, name)
  match how {
    :removed | :changed_sides => keeper.send(Server.crew.remove(post))
    :made_applicant => keeper.send(Server.crew.set_job(post, :applicant))
    :made_machinist => keeper.send(Server.crew.set_job(post, :machinist))
  }

  if how is :changed_sides {
    person.send(Server.crew.ask_to_join(rival.send(Server.shops.mine()).id))
    rival.send(Server.crew.set_job(post_of(rival, name), :storekeeper))
  }
}
