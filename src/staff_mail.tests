import calls { Seen }
import server/scenarios { Checkpoint, TestClient, checkpoint, wait }
import ./account { joined }
import ./crew { Job, Post, hired }
import ./main { play }
import ./news_mail { first_lines_to }
import ./people { id_of, invited }
import ./shops { set_up_shop }

with scenarios

fn post_at(staff: TestClient, shop_id: Str, name: Str) -> Seen<Post> {
  colleagues = staff.send(Server.crew.list(shop_id))
  Seen.of((colleagues.first_where(it => it.email == "{name}@example.com") else never).post)
}

test "a shop is mailed when staff give it a storekeeper, and again when they remove someone" {
  play(() => {
    (kay, (stan, _)) = (joined("kay"), invited("stan", :staff))
    north = set_up_shop(kay, "North Mill")
    _ = hired(kay, "max")
    joined("alt").send(Server.crew.ask_to_join(north))
    since = checkpoint()
    stan.send(Server.people.set_disabled(id_of(stan, "kay"), true))
    stan.send(Server.crew.set_job(post_at(stan, north, "alt"), :storekeeper))
    wait(1m)
    stan.send(Server.crew.remove(post_at(stan, north, "max")))
    wait(1m)

    who = "stan@example.com (stan), of the exchange's staff,"
    let_in: Text = "{who} has let alt@example.com (alt) into North Mill as a storekeeper."
    removed: Text = "{who} has removed max@example.com (max) from North Mill."
    expect first_lines_to("kay", since) == [let_in, removed]
    expect first_lines_to("max", since) == [let_in, removed]
    expect first_lines_to("alt", since) == [removed]
    expect since.outgoing_calls("MAIL").size == 5
  })
}

type Standing = no_shop | other_store | works_there(Job)

// North Mill has Kay, Max, an applicant called Abe, and Tom, whose post is changed. Stan is staff.
test "whatever staff do to whom, just the shop's people are mailed, unless it's their own store" {
  set_time_limit(5m)
  standing = each(
    Standing.no_shop,
    :other_store,
    :works_there(:applicant),
    :works_there(:machinist),
    :works_there(:storekeeper),
  )
  was = each(Job.applicant, :machinist, :storekeeper)
  job: Job? = each(none, some(:applicant), some(:machinist), some(:storekeeper))
  play(() => {
    (kay, (stan, _)) = (joined("kay"), invited("stan", :staff))
    north = set_up_shop(kay, "North Mill")
    _ = (hired(kay, "max"), hired(kay, "abe", :applicant), hired(kay, "tom", was))
    if standing is :other_store { _ = set_up_shop(stan, "South Mill") }
    if standing is :works_there(stans_job) {
      stan.send(Server.crew.ask_to_join(north))
      kay.send(Server.crew.set_job(post_at(kay, north, "stan"), stans_job))
    }

    (post, since) = (post_at(stan, north, "tom"), checkpoint())
    stan.send(
      if job is some(new) { Server.crew.set_job(post, new) } else { Server.crew.remove(post) }
    )
    wait(1m)

    is_news = job != was and standing is not :works_there(:storekeeper)
    for (name, is_reader) in [
      ("kay", true),
      ("max", true),
      ("abe", false),
      ("tom", was is not :applicant),
      ("stan", standing is :works_there(:machinist)),
    ] {
      lines = first_lines_to(name, since)
      expect (name, lines.size) == (name, if is_news and is_reader { 1 } else { 0 })
      expect lines.all(it => it.starts_with("stan@example.com") and it.contains("tom@example.com"))
    }
  })
}
