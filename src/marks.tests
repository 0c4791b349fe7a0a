import calls { Edit }
import server/scenarios { TestClient, anonymous, kill, start }
import ./account { joined, signed_in }
import ./bars { BarDetails }
import ./crew { hired }
import ./main { play }
import ./mills {
  Mills, Neighbors, ask_for, asking, correct, deal, length_of, list_bar, race, three_keepers,
  two_mills,
}
import ./needs { asking_for_need, saving }
import ./request_rows { Status }
import ./requests
import ./retiring { retiring_of }

with scenarios

// North Mill has bar 1, EN8 Ø80 × 1,000, and bar 2, EN8 Ø90 × 2,000.
pub fn two_bars() -> Neighbors {
  (kay, sam, eve) = three_keepers()
  _ = [list_bar(kay, 80, 1000), list_bar(kay, 90, 2000)]
  Neighbors { kay, eve, mia: hired(sam, "mia"), sam }
}

fn mark_on(member: TestClient, number: Int) -> Mark? {
  member.send(Server.marks.by_bar()).get(number)
}

fn enough(count: Int, total: Millimeters) -> Mark { Mark { count, total, is_short: false } }
fn short(count: Int, total: Millimeters) -> Mark { Mark { count, total, is_short: true } }

test "each request after the first takes a saw's width, and an exact fit is enough" {
  expect mark_for([1000], 1000, 3) == enough(1, 1000)
  expect mark_for([1000], 999.99, 3) == short(1, 1000)
  expect mark_for([610, 387], 1000, 3) == enough(2, 997)
  expect mark_for([610, 387.01], 1000, 3) == short(2, 997.01)
  expect mark_for([610, 700, 685], 2000, 2.5) == enough(3, 1995)
  expect mark_for([610, 700, 685], 2000, 2.51) == short(3, 1995)
  expect mark_for([12_000, 12_000], 12_000, 20) == short(2, 24_000)
  expect mark_for([0.01], 0, 0.1) == short(1, 0.01)
}

test "a request counts only while it waits" {
  play(() => {
    Neighbors { kay, mia, .. } = two_bars()
    _ = ask_for(mia, 2, 50)
    for status in Status.all { _ = deal(mia, asking(mia, 2, 100), kay, status, "") }
    kill()
    start([])
    for member in [copy kay, copy mia] {
      expect mark_on(member, 2) == enough(2, 150) and mark_on(member, 1) is none
    }

    kay.send(retiring_of(kay, 2))
    expect mark_on(kay, 2) is none and mark_on(mia, 2) is none
  })
}

test "a request counts even if it can't be agreed just now" {
  play(() => {
    Neighbors { kay, eve, mia, .. } = two_bars()
    _ = [ask_for(mia, 1, 610), ask_for(mia, 2, 610)]
    kay.send(Server.bars.set_held_back(1, true))
    correct(kay, 1, bar => { bar.grade = :en9 })
    kay.send(Server.requests.agree(ask_for(eve, 2, 2000), ""))
    expect mark_on(mia, 1) == enough(1, 610) and mark_on(mia, 2) == short(1, 610)
  })
}

test "a need's requests stop counting once it's cancelled" {
  play(() => {
    Neighbors { kay, mia, .. } = two_bars()
    id = mia.send(saving())
    _ = [mia.send(asking_for_need(mia, id, 1)), ask_for(mia, 1, 100)]
    expect mark_on(kay, 1) == enough(2, 710)
    mia.send(Server.needs.cancel(id))
    expect mark_on(kay, 1) == enough(1, 100)
  })
}

test "the warning goes by the saw of the shop that has the bar" {
  play(() => {
    Mills { kay, sam, mia } = two_mills()
    (north, south) = (list_bar(kay, 80, 1000), list_bar(sam, 80, 1000))
    _ = [ask_for(mia, north, 610), ask_for(mia, north, 387)]
    _ = [ask_for(kay, south, 610), ask_for(kay, south, 387)]
    for member in [kay, mia] {
      expect mark_on(member, north) == enough(2, 997) and mark_on(member, south) == short(2, 997)
    }
  })
}

test "a bar's own shop is told of every request, and any other only of its own" {
  play(() => {
    Neighbors { kay, eve, sam, mia } = two_bars()
    _ = ask_for(mia, 1, 610)
    expect eve.send(Server.marks.by_bar()).is_empty()
    _ = ask_for(eve, 1, 700)
    expect mark_on(eve, 1) == enough(1, 700) and mark_on(sam, 1) == enough(1, 610)
    expect mark_on(kay, 1) == short(2, 1310) and mark_on(hired(kay, "nat"), 1) == short(2, 1310)

    expect anonymous().send(Server.marks.by_bar()) fails e and e.kind is :signed_out
    for outsider in [hired(kay, "abe", :applicant), joined("new"), signed_in("admin")] {
      expect outsider.send(Server.marks.by_bar()) fails e and e.code == "no_shop"
    }
  })
}

test "a mark is right after people ask, agree and withdraw at once" {
  play(() => {
    Neighbors { kay, eve, sam, mia } = two_bars()
    id = ask_for(mia, 1, 610)
    _ = ask_for(sam, 1, 300)
    replies = race([
      kay.new_call(Server.requests.agree(id, "")),
      mia.new_call(Server.requests.withdraw(id)),
      eve.new_call(asking(eve, 1, 85)),
    ])
    outcome = (replies.map(it => it.status()), length_of(kay, 1), mark_on(kay, 1))
    expect outcome == ([200, 400, 200], 387, some(short(2, 385)))
      or outcome == ([400, 200, 200], 1000, some(enough(2, 385)))
  })
}
