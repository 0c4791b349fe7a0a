import test_tabs { css }
import server/scenarios { TestClient, becomes_true }
import ./account { joined, signed_in }
import ./main { play }
import ./mills { ask_for, list_bar, race, set_disabled }
import ./shops { set_up_shop }

with scenarios

fn colleagues_of(member: TestClient) -> List<Colleague> {
  member.send(Server.crew.list(member.send(Server.shops.mine()).id))
}

pub fn post_of(member: TestClient, name: Str) -> Seen<Post> {
  Seen.of((colleagues_of(member).first_where(it => it.name == name) else panic("not listed")).post)
}

// Has someone join the storekeeper's shop.
pub fn hired(keeper: TestClient, name: Str, job: Job = :machinist) -> TestClient {
  newcomer = joined(name)
  newcomer.send(Server.crew.ask_to_join(keeper.send(Server.shops.mine()).id))
  keeper.send(Server.crew.set_job(post_of(keeper, name), job))
  newcomer
}

test "a machinist asks to join, is let in, and leaves" with test_tabs {
  play(() => {
    kay = joined("kay")
    _ = set_up_shop(kay, "North Mill")
    tab = joined("max").open_tab("/shop")
    tab.click("Ask to join North Mill")
    expect tab.is_visible("Waiting for North Mill")

    store = kay.open_tab("/shop")
    expect store.texts(css(".crew small")) == ["max@example.com", "kay@example.com"]
    store.click("Let in: max")
    expect becomes_true(15s, () => tab.texts(css(".crew strong")) == ["kay", "max"])
    expect tab.texts(css(".crew .badge")) == ["Storekeeper", "Machinist"]
    expect tab.count(css(".crew button")) == 0 and not tab.is_visible("Save")
    expect not tab.received_text().contains("kay@example.com")

    tab.click("Leave this shop")
    tab.click("Leave")
    expect tab.is_visible("Where do you work?")
  })
}

test "only a shop's own storekeeper manages it" {
  play(() => {
    (kay, sam, abe) = (joined("kay"), joined("sam"), joined("abe"))
    (north, _) = (set_up_shop(kay, "North Mill"), set_up_shop(sam, "South Mill"))
    mia = hired(kay, "mia")
    abe.send(Server.crew.ask_to_join(north))
    for outsider in [copy abe, copy sam] {
      expect outsider.send(Server.crew.list(north)) fails e and e.kind is :forbidden
    }

    expect abe.send(Server.crew.set_job(post_of(kay, "abe"), :machinist)) fails e
      and e.kind is :forbidden
    for other in [copy mia, sam] {
      expect other.send(Server.crew.set_job(post_of(kay, "abe"), :machinist)) fails e
        and e.kind is :not_found
      expect other.send(Server.crew.remove(post_of(kay, "abe"))) fails e and e.kind is :not_found
    }

    details = mia.send(Server.shops.mine()).details
    expect mia.send(Server.shops.update(calls.Edit.of(details, details))) fails e
      and e.kind is :forbidden
  })
}

test "a screen that's out of date can't turn away someone who has since been let in" {
  play(() => {
    kay = joined("kay")
    joined("abe").send(Server.crew.ask_to_join(set_up_shop(kay, "North Mill")))
    as_applicant = post_of(kay, "abe")
    kay.send(Server.crew.set_job(as_applicant, :machinist))
    expect kay.send(Server.crew.remove(as_applicant)) fails e and e.code == "changed_elsewhere"
  })
}

test "when both storekeepers leave at once, one has to stay" {
  play(() => {
    kay = joined("kay")
    north = set_up_shop(kay, "North Mill")
    _ = list_bar(kay, 80, 1000)
    keepers = [hired(kay, "kit", :storekeeper), kay]
    replies = race(keepers.map(keeper => keeper.new_call(Server.crew.leave(north))))
    expect replies.count(reply => reply.contains("A shop needs a storekeeper.")) == 1
  })
}

test "when two storekeepers remove each other at once, one stays" {
  play(() => {
    kay = joined("kay")
    north = set_up_shop(kay, "North Mill")
    kit = hired(kay, "kit", :storekeeper)
    racers = [
      kay.new_call(Server.crew.remove(post_of(kay, "kit"))),
      kit.new_call(Server.crew.remove(post_of(kit, "kay"))),
    ]
    statuses = race(racers).map(reply => reply.status())
    expect statuses.sorted() == [200, 404]
    expect signed_in("admin").send(Server.crew.list(north)).map(it => it.name)
      == [if statuses[0] == 200 { "kay" } else { "kit" }]
  })
}

test "an admin gives a shop a new storekeeper" with test_tabs {
  play(() => {
    kay = joined("kay")
    _ = set_up_shop(kay, "North Mill")
    (mia, office) = (hired(kay, "mia"), signed_in("admin").open_tab("/people"))
    office.click("By shop")
    office.click("North Mill")
    office.click("Make storekeeper: mia")
    expect mia.send(Server.shops.mine()).may_edit
  })
}

test "a shop that was set up by mistake goes with its founder, but one with dealings stays" {
  play(() => {
    (kay, sam, abe) = (joined("kay"), joined("sam"), joined("abe"))
    (north, south) = (set_up_shop(kay, "North Mill"), set_up_shop(sam, "South Mill"))
    abe.send(Server.crew.leave(set_up_shop(abe, "Nort Mill")))
    expect abe.send(Server.shops.directory()).map(it => it.name) == ["North Mill", "South Mill"]

    _ = ask_for(sam, list_bar(kay, 80, 1000), 100)
    for (keeper, id) in [(kay, north), (sam, south)] {
      expect keeper.send(Server.crew.leave(id)) fails e
        and e.message.contains("needs a storekeeper")
    }
  })
}

test "a storekeeper can't leave the shop to one whose account is disabled" {
  play(() => {
    kay = joined("kay")
    north = set_up_shop(kay, "North Mill")
    _ = (hired(kay, "kit", :storekeeper), list_bar(kay, 80, 1000))
    set_disabled("kit", true)
    expect kay.send(Server.crew.leave(north)) fails e and e.message.contains("needs a storekeeper")
  })
}

type Loss = leaves | removed | demoted

test "whichever storekeeper goes, and however, a shop keeps one who can sign in if it had one" {
  (is_kay_disabled, is_kit_disabled) = (each(false, true), each(false, true))
  loss = if is_kay_disabled {
    each(Loss.removed, :demoted)
  } else {
    each(Loss.leaves, :removed, :demoted)
  }

  play(() => {
    (kay, admin) = (joined("kay"), signed_in("admin"))
    north = set_up_shop(kay, "North Mill")
    _ = hired(kay, "kit", :storekeeper)
    kays_post = post_of(kay, "kay")
    set_disabled("kay", is_kay_disabled)
    set_disabled("kit", is_kit_disabled)
    reply = match loss {
      :leaves => kay.post_call(Server.crew.leave(north))
      :removed => admin.post_call(Server.crew.remove(kays_post))
      :demoted => admin.post_call(Server.crew.set_job(kays_post, :machinist))
    }

    expect reply.status() == if is_kit_disabled and not is_kay_disabled { 400 } else { 200 }

    // Staff can always step in.
    joined("abe").send(Server.crew.ask_to_join(north))
    for job in [Job.machinist, :storekeeper] {
      abe = admin.send(Server.crew.list(north)).first_where(it => it.name == "abe") else never
      admin.send(Server.crew.set_job(Seen.of(abe.post), job))
    }
  })
}
