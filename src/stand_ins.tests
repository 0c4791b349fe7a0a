import server/scenarios { Checkpoint, TestClient, checkpoint, set_peer, wait }
import ./crew { hired, post_of }
import ./mailboxes { mailed }
import ./main { play }
import ./mills { Mills, asking, deal, list_bar, set_disabled, two_mills }
import ./retiring { retiring_of }
import ./shops

with scenarios

fn collect(asker: TestClient, keeper: TestClient) {
  _ = deal(asker, asking(asker, list_bar(keeper, 80, 1000), 100), keeper, :collected, "")
  wait(1m)
}

type Exit = stays | removed | made_applicant | disabled

test "a shop's storekeepers who can sign in are warned just if the asker has gone" {
  play(() => {
    Mills { kay, sam, mia } = two_mills()
    _ = [hired(sam, "sue", :storekeeper), hired(sam, "sid", :storekeeper), hired(sam, "ned")]
    collect(mia, kay)
    (exit, since) = (Exit.all[each(0..Exit.all.size)], checkpoint())
    set_disabled("sid", true)
    match exit {
      :stays => {}
      :removed => sam.send(Server.crew.remove(post_of(sam, "mia")))
      :made_applicant => sam.send(Server.crew.set_job(post_of(sam, "mia"), :applicant))
      :disabled => set_disabled("mia", true)
    }

    kay.send(retiring_of(kay, 1))
    wait(1m)
    expect mailed(since) == if exit is :stays { ["mia"] } else { ["sam", "sue"] }
  })
}

test "an asker who moves shop and retires the bar herself still warns the shop that has the piece" {
  play(() => {
    Mills { kay, sam, mia } = two_mills()
    collect(mia, kay)
    sam.send(Server.crew.remove(post_of(sam, "mia")))
    mia.send(Server.crew.ask_to_join(kay.send(Server.shops.mine()).id))
    kay.send(Server.crew.set_job(post_of(kay, "mia"), :storekeeper))
    since = checkpoint()
    mia.send(retiring_of(mia, 1))
    wait(1m)
    expect mailed(since) == ["sam"]
  })
}

test "a held-up warning goes on to a new storekeeper, but not to one twice, or to who retired it" {
  play(() => {
    Mills { sam, mia, .. } = two_mills()
    _ = [hired(sam, "sue", :storekeeper), hired(sam, "sid", :storekeeper), hired(sam, "ned")]
    collect(mia, sam)
    sam.send(Server.crew.remove(post_of(sam, "mia")))
    since = checkpoint()
    set_peer("smtp", :down)
    sam.send(retiring_of(sam, 1))
    sam.send(Server.crew.set_job(post_of(sam, "ned"), :storekeeper))
    sam.send(Server.crew.set_job(post_of(sam, "sid"), :machinist))
    wait(1m)
    set_peer("smtp", :ok)
    wait(20m)
    expect mailed(since) == ["ned", "sue"]
  })
}
