import calls { Edit }
import test_tabs { css }
import server/scenarios { Checkpoint, TestClient, checkpoint, kill, set_peer, start, wait }
import ../share/cutting { Shaft }
import ./account { signed_in }
import ./bars { BarDetails }
import ./crew { hired, post_of }
import ./mailboxes { first_lines_to, mailed }
import ./main { play }
import ./mills { Neighbors, correct, list_bar, neighbors, race, set_disabled }
import ./needs { Reason, asking_for_need, saving }
import ./ranking { pump_shaft }
import ./requests

with scenarios

// It takes EN24 Ø105 × 910.
fn save_roller(member: TestClient) -> Text {
  roller = Shaft { ..pump_shaft, grade: :en24, diameter: 100, length: 900 }
  member.send(Server.needs.save(roller, [], Reason { purpose: "Roller" }))
}

// The bars that someone has had word of since then.
fn heard(name: Str, since: Checkpoint) -> List<Int> {
  wait(10s)
  lines = first_lines_to(name, since)
    .filter_map(line => line.strip_suffix(" would do for a shaft that your shop needs."))
  lines.map(line => line.strip_prefix("Bar ")?.to_int() else panic("it names no bar"))
}

test "word comes when a bar starts to fit, once an hour, and to a stand-in until it's cancelled"
    with test_tabs {
  play(() => {
    Neighbors { kay, eve, sam, mia } = neighbors()
    (id, since) = (save_roller(mia), checkpoint())
    expect list_bar(kay, 104, 2000, grade: :en24) == 6 and heard("mia", since).is_empty()
    wait(10m)
    correct(kay, 6, bar => { bar.diameter = 105 })
    expect heard("mia", since) == [6]
    expect since.outgoing_calls("MAIL")[0].body.lines()[1..].join("").trim()
      == "https://app.example/needs/{id}"
    wait(20m)
    expect list_bar(eve, 110, 910, grade: :en24) == 7
    tab = mia.open_tab("/needs/{id}")
    expect tab.texts(css(".suggestion a")) == ["EN24 Ø105 × 2000 mm", "EN24 Ø110 × 910 mm"]
    tab.close()
    wait(45m)
    correct(kay, 6, bar => { bar.length = 1900 })
    wait(5m)
    eve.send(Server.bars.set_held_back(7, true))
    expect heard("mia", since) == [6]
    eve.send(Server.bars.set_held_back(7, false))
    expect heard("mia", since) == [6, 7]

    set_disabled("mia", true)
    wait(100m)
    expect list_bar(kay, 105, 1000, grade: :en24) == 8 and heard("sam", since) == [8]
    sam.send(Server.needs.cancel(id))
    wait(2h)
    _ = list_bar(kay, 105, 1000, grade: :en24)
    wait(2h)
    expect mailed(since) == ["mia", "mia", "sam"]
    for secret in [" Mill", "Roller", "EN24"] { expect since.places_reached(secret).is_empty() }
  })
}

test "each need has its own hour, which outlasts a restart, and hears only of its own grades" {
  play(() => {
    Neighbors { kay, sam, mia, .. } = neighbors()
    (_, since) = (mia.send(saving()), checkpoint())
    _ = [list_bar(kay, 80, 610, grade: :en19), list_bar(kay, 80, 610, grade: :aisi_1045)]
    expect heard("mia", since) == [7]
    kill()
    start([])
    _ = sam.send(saving())
    wait(59m)
    expect list_bar(kay, 80, 610) == 8 and heard("sam", since) == [8]
    wait(1m)
    expect list_bar(kay, 80, 610) == 9 and heard("mia", since) == [7, 9]
    expect heard("sam", since) == [8]
  })
}

test "word comes of a bar that fits, even if twenty better ones would do" {
  play(() => {
    Neighbors { kay, mia, .. } = neighbors()
    for _ in 0..20 { _ = list_bar(kay, 105, 1000, grade: :en24) }
    (_, since) = (save_roller(mia), checkpoint())
    worst = list_bar(kay, 200, 1000, grade: :en24)
    expect heard("mia", since) == [worst]
  })
}

test "there's no word of a bar that's off the board, or was on it already, or while a need is met" {
  play(() => {
    Neighbors { kay, eve, mia, .. } = neighbors()
    (id, since) = (mia.send(saving()), checkpoint())
    kay.send(Server.bars.set_held_back(5, true))
    correct(kay, 5, bar => { bar.diameter = 80 })
    kay.send(Server.bars.set_held_back(1, false))
    piece = mia.send(asking_for_need(mia, id, 4))
    eve.send(Server.requests.agree(piece, ""))
    _ = list_bar(kay, 80, 610)
    eve.send(Server.requests.call_off(piece))
    expect heard("mia", since).is_empty()
    kay.send(Server.bars.set_held_back(5, false))
    expect heard("mia", since) == [5]
  })
}

test "nobody hears of their own bar, even as a stand-in, and that doesn't start the hour" {
  play(() => {
    Neighbors { kay, sam, mia, .. } = neighbors()
    _ = [sam.send(saving()), mia.send(saving())]
    sam.send(Server.crew.remove(post_of(sam, "mia")))
    since = checkpoint()
    _ = list_bar(sam, 80, 610)
    expect heard("sam", since).is_empty()
    expect list_bar(kay, 80, 610) == 7 and heard("sam", since) == [7, 7]
    expect mailed(since) == ["sam", "sam"]
  })
}

test "when a shop has a storekeeper again, the word names its best bar" {
  play(() => {
    Neighbors { eve, mia, .. } = neighbors()
    _ = [hired(eve, "kit"), hired(eve, "ned")]
    _ = [list_bar(eve, 80, 611, grade: :aisi_1045), list_bar(eve, 80, 610), list_bar(eve, 90, 610)]
    eve.send(Server.bars.set_held_back(7, true))
    (kit, _, since) = (post_of(eve, "kit"), mia.send(saving()), checkpoint())
    set_disabled("ned", true)
    set_disabled("eve", true)
    set_disabled("ned", false)
    wait(1m)
    expect mailed(since).is_empty()
    if each(true, false) {
      set_disabled("eve", false)
    } else {
      signed_in("admin").send(Server.crew.set_job(kit, :storekeeper))
    }

    expect heard("mia", since) == [6]

    // A second storekeeper brings no bar back.
    wait(2h)
    set_disabled("eve", false)
    expect heard("mia", since) == [6]
  })
}

test "two bars that are listed at once make one mail" {
  play(() => {
    Neighbors { kay, eve, mia, .. } = neighbors()
    (_, since) = (mia.send(saving()), checkpoint())
    listing = Server.bars.add(BarDetails { grade: :en8, diameter: 80, length: 610 })
    expect race([kay.new_call(listing), eve.new_call(listing)]).all(it => it.status() == 200)
    expect heard("mia", since) == [6]
  })
}

// ## Mail that's held up

type Meanwhile = nothing | met | cancelled | saver_removed

test "held-up word is sent only if the need is still open, and to whoever is there by then" {
  play(() => {
    Neighbors { kay, sam, mia, .. } = neighbors()
    (id, since) = (mia.send(saving()), checkpoint())
    set_peer("smtp", :down)
    _ = list_bar(kay, 80, 610)
    wait(1m)
    meanwhile = Meanwhile.all[each(0..Meanwhile.all.size)]
    match meanwhile {
      :nothing => {}
      :met => kay.send(Server.requests.agree(mia.send(asking_for_need(mia, id, 1)), ""))
      :cancelled => sam.send(Server.needs.cancel(id))
      :saver_removed => sam.send(Server.crew.remove(post_of(sam, "mia")))
    }

    wait(1m)
    set_peer("smtp", :ok)
    wait(20m)
    expect heard("mia", since) == if meanwhile is :nothing { [6] } else { [] }
    expect heard("sam", since) == if meanwhile is :saver_removed { [6] } else { [] }
  })
}

test "hours of held-up word don't arrive together, and the next hour runs from when it's sent" {
  play(() => {
    Neighbors { kay, mia, .. } = neighbors()
    (_, since) = (mia.send(saving()), checkpoint())
    set_peer("smtp", :down)
    for _ in 0..3 {
      _ = list_bar(kay, 80, 610)
      wait(70m)
    }

    set_peer("smtp", :ok)
    wait(20m)
    expect list_bar(kay, 80, 610) == 9 and heard("mia", since) == [8]
    wait(1h)
    expect list_bar(kay, 80, 610) == 10 and heard("mia", since) == [8, 10]
  })
}
