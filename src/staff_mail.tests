import calls { Seen }
import server/scenarios { Checkpoint, TestClient, checkpoint, wait }
import ./account { joined }
import ./crew { Post, hired }
import ./main { play }
import ./news_mail { first_lines_to }
import ./people { id_of, invited }
import ./shops { set_up_shop }

with scenarios

fn post_at(staff: TestClient, shop_id: Str, name: Str) -> Seen<Post> {
  colleagues = staff.send(Server.crew.list(shop_id))
  Seen.of((colleagues.first_where(it => it.email == "{name}@example.com") else never).post)
}

test "a shop is mailed when staff give it a storekeeper, and again when they remove someone" {
  play(() => {
    (kay, (stan, _)) = (joined("kay"), invited("stan", :staff))
    north = set_up_shop(kay, "North Mill")
    _ = hired(kay, "max")
    joined("alt").send(Server.crew.ask_to_join(north))
    since = checkpoint()
    stan.send(Server.people.set_disabled(id_of(stan, "kay"), true))
    stan.send(Server.crew.set_job(post_at(stan, north, "alt"), :storekeeper))
    wait(1m)
    stan.send(Server.crew.remove(post_at(stan, north, "max")))
    wait(1m)

    who = "stan@example.com (stan), of the exchange's staff,"
    let_in: Text = "{who} has let alt@example.com (alt) into North Mill as a storekeeper."
    removed: Text = "{who} has removed max@example.com (max) from North Mill."
    expect first_lines_to("kay", since) == [let_in, removed]
    expect first_lines_to("max", since) == [let_in, removed]
    expect first_lines_to("alt", since) == [removed]
    expect since.outgoing_calls("MAIL").size == 5
  })
}
