import calls { Seen }
import server/scenarios {
  Checkpoint, TestClient, anonymous, checkpoint, kill, set_peer, start, wait,
}
import ./account { joined, mailed_code, signed_in }
import ./crew { Job, Post, hired }
import ./mailboxes { first_lines_to }
import ./main { play }
import ./mills { race }
import ./people { id_of, invited }
import ./reset
import ./shops { set_up_shop }

with scenarios

fn post_at(staff: TestClient, shop_id: Str, name: Str) -> Seen<Post> {
  colleagues = staff.send(Server.crew.list(shop_id))
  Seen.of((colleagues.first_where(it => it.email == "{name}@example.com") else never).post)
}

test "a shop is mailed when staff give it a storekeeper, and again when they remove someone" {
  play(() => {
    (kay, (stan, _)) = (joined("kay"), invited("stan", :staff))
    north = set_up_shop(kay, "North Mill")
    _ = hired(kay, "max")
    joined("alt").send(Server.crew.ask_to_join(north))
    since = checkpoint()
    stan.send(Server.people.set_disabled(id_of(stan, "kay"), true))
    stan.send(Server.crew.set_job(post_at(stan, north, "alt"), :storekeeper))
    wait(1m)
    stan.send(Server.crew.remove(post_at(stan, north, "max")))
    wait(1m)

    who = "stan@example.com (stan), of the exchange's staff,"
    let_in: Text = "{who} has let alt@example.com (alt) into North Mill as a storekeeper."
    removed: Text = "{who} has removed max@example.com (max) from North Mill."
    expect first_lines_to("kay", since) == [let_in, removed]
    expect first_lines_to("max", since) == [let_in, removed]
    expect first_lines_to("alt", since) == [removed]
    expect since.outgoing_calls("MAIL").size == 5
  })
}

type Standing = no_shop | other_store | works_there(Job)

// North Mill has Kay, Max, an applicant called Abe, and Tom, whose post is changed. Stan is staff.
test "whatever staff do to whom, just the shop's people are mailed, unless it's their own store" {
  set_time_limit(5m)
  standing = each(
    Standing.no_shop,
    :other_store,
    :works_there(:applicant),
    :works_there(:machinist),
    :works_there(:storekeeper),
  )
  was = each(Job.applicant, :machinist, :storekeeper)
  job: Job? = each(none, some(:applicant), some(:machinist), some(:storekeeper))
  play(() => {
    (kay, (stan, _)) = (joined("kay"), invited("stan", :staff))
    north = set_up_shop(kay, "North Mill")
    _ = (hired(kay, "max"), hired(kay, "abe", :applicant), hired(kay, "tom", was))
    if standing is :other_store { _ = set_up_shop(stan, "South Mill") }
    if standing is :works_there(stans_job) {
      stan.send(Server.crew.ask_to_join(north))
      kay.send(Server.crew.set_job(post_at(kay, north, "stan"), stans_job))
    }

    (post, since) = (post_at(stan, north, "tom"), checkpoint())
    stan.send(
      if job is some(new) { Server.crew.set_job(post, new) } else { Server.crew.remove(post) }
    )
    wait(1m)

    is_news = job != was and standing is not :works_there(:storekeeper)
    for (name, is_reader) in [
      ("kay", true),
      ("max", true),
      ("abe", false),
      ("tom", was is not :applicant),
      ("stan", standing is :works_there(:machinist)),
    ] {
      lines = first_lines_to(name, since)
      expect (name, lines.size) == (name, if is_news and is_reader { 1 } else { 0 })
      expect lines.all(it => it.starts_with("stan@example.com") and it.contains("tom@example.com"))
    }
  })
}

test "the mail outlasts a crash and a long outage, and finds someone who has since been removed" {
  set_time_limit(2m)
  play(() => {
    (kay, admin) = (joined("kay"), signed_in("admin"))
    north = set_up_shop(kay, "North Mill")
    (_, alt, since) = (hired(kay, "abe", :applicant), hired(kay, "alt"), checkpoint())
    set_peer("smtp", :down)
    admin.send(Server.crew.set_job(post_at(admin, north, "alt"), :storekeeper))
    admin.send(Server.crew.remove(post_at(admin, north, "abe")))
    alt.send(Server.crew.remove(post_at(alt, north, "kay")))
    kill()
    start([])
    wait(80h)
    set_peer("smtp", :ok)
    wait(1h)

    who = "admin@example.com (Admin), of the exchange's staff,"
    expect first_lines_to("kay", since).sorted() == [
      "{who} has changed the job of alt@example.com (alt) at North Mill from machinist to storekeeper.",
      "{who} has turned abe@example.com (abe) away from North Mill.",
    ]
  })
}

test "a name can't stop the mail, or hide what it says" {
  play(() => {
    (kay, admin, since) = (joined("kay"), signed_in("admin"), checkpoint())
    north = set_up_shop(kay, "North\r\n.\r\nMill")
    admin.send(Server.people.invite("A\n\n\u{0}\u{202e}\u{2028}lt", "alt@example.com", :member))
    anonymous().send(Server.reset.set_password(mailed_code("alt", since), "a-password"))
    signed_in("alt").send(Server.crew.ask_to_join(north))
    admin.send(Server.crew.set_job(post_at(admin, north, "alt"), :machinist))
    wait(1m)
    expect first_lines_to("kay", since) == [
      "admin@example.com (Admin), of the exchange's staff, has let alt@example.com (Alt) into North.Mill as a machinist.",
    ]
  })
}

test "if staff and a storekeeper decide on one applicant at once, only staff's winning is mailed" {
  play(() => {
    (kay, admin) = (joined("kay"), signed_in("admin"))
    north = set_up_shop(kay, "North Mill")
    joined("alt").send(Server.crew.ask_to_join(north))
    (post, since) = (post_at(kay, north, "alt"), checkpoint())
    racers = [
      admin.new_call(Server.crew.set_job(post, :storekeeper)),
      kay.new_call(Server.crew.remove(post)),
    ]
    won = race(racers).map(reply => reply.status() == 200)
    wait(1m)
    expect won[0] != won[1]
    expect first_lines_to("kay", since).size == if won[0] { 1 } else { 0 }
  })
}
