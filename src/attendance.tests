import calls { Seen }
import test_tabs { css }
import server/scenarios { TestClient, kill, set_disk_fault, start, wait }
import ./account { signed_in }
import ./bars
import ./crew { Post, hired, post_of }
import ./main { play }
import ./mills { ask_for, asking, list_bar, race, set_disabled, three_keepers }
import ./people { id_of }
import ./ranking { pump_shaft }
import ./request_lists
import ./requests
import ./search { pump_search }
import ./shops

with scenarios

test "a shop's bars leave the board while its only storekeeper is disabled" with test_tabs {
  play(() => {
    (_, sam, eve) = three_keepers()
    _ = ask_for(sam, list_bar(eve, 80, 1000), 100)
    eve.send(Server.bars.set_held_back(list_bar(eve, 80, 1000), true))
    (finder, form) = (sam.open_tab(pump_search), sam.open_tab("/bars/1"))
    form.click("Ask for a length of bar 1")
    form.type("Length you need", "100")
    form.type("What it's for", "Juice pump")
    form.set_network(:late_request(2s))
    form.click("Send the request")
    set_disabled("eve", true)
    wait(15s)
    expect finder.is_visible("No bar will do") and sam.send(Server.bars.board()).is_empty()
    expect form.has_text(css("body"), "East Mill has no storekeeper who can sign in")
    expect form.texts(css("main header .badge")) == ["1 waiting, 100 mm", "No storekeeper"]

    tab = sam.open_tab("/requests?show=outgoing")
    expect tab.texts(css(".alert"))
      == ["Nobody can answer this, since East Mill has no storekeeper who can sign in."]
    tab.click("Withdraw")
    expect tab.is_visible("We asked (0)")

    set_disabled("eve", false)
    wait(15s)
    expect finder.texts(css(".suggestion small")).first() == "Bar 1 at East Mill, Sangli"
    expect sam.send(Server.bars.board()).map(it => it.number) == [1]
  })
}

type Who = Int where 0 <= it <= 1
type Step = disable(Who) | enable(Who) | promote(Who) | demote(Who) | restart

// East Mill starts with Eve as its storekeeper, and Ed and Max as machinists. Only Max is left
// alone.
test "whatever staff do, a shop's bars are on offer just while a storekeeper can sign in" (
  steps: [Step; 5],
) {
  play(() => {
    ((_, sam, eve), admin) = (three_keepers(), signed_in("admin"))
    (_, max, shop_id) = (hired(eve, "ed"), hired(eve, "max"), eve.send(Server.shops.mine()).id)
    _ = [list_bar(eve, 80, 1000), list_bar(eve, 70, 1000), list_bar(eve, 80, 100)]
    eve.send(Server.bars.set_held_back(list_bar(eve, 80, 1000), true))
    eve.send(Server.requests.agree(ask_for(sam, 1, 100), ""))
    _ = ask_for(sam, 1, 100)

    names = ["eve", "ed"]
    var is_keeper = [true, false], is_enabled = [true, true]

    // Disabling Eve first gets more runs to a shop that has nobody.
    for step in List.filled(1, Step.disable(0)) + steps {
      match step {
        :disable(who) | :enable(who) => {
          is_enabled[who] = step is :enable(_)
          set_disabled(names[who], not is_enabled[who])
        }
        :promote(who) | :demote(who) => {
          post = Post { user_id: id_of(admin, names[who]), shop_id, job: job_of(is_keeper[who]) }
          change = Server.crew.set_job(Seen.of(post), job_of(step is :promote(_)))
          if admin.post_call(change).status() == 200 { is_keeper[who] = step is :promote(_) }
        }
        :restart => {
          kill()
          start([])
        }
      }

      is_open = (is_keeper[0] and is_enabled[0]) or (is_keeper[1] and is_enabled[1])
      for member in [copy sam, copy max] { check_offers(member, is_open) }
      expect max.send(Server.bars.rack()).count(it => it.availability is :unattended)
        == if is_open { 0 } else { 3 }
    }
  })
}

fn job_of(is_keeper: Bool) -> crew.Job {
  if is_keeper { :storekeeper } else { :machinist }
}

fn check_offers(member: TestClient, is_open: Bool) {
  each_kind = if is_open { 1 } else { 0 }
  found = member.send(Server.search.suggest(pump_shaft))
  expect [found.suggestions.size, found.too_thin, found.too_short].all(it => it == each_kind)
  expect member.send(Server.search.grades_on_offer()).sum(it => it.count) == 3 * each_kind
  expect member.send(Server.bars.board()).size == 3 * each_kind
  expect (member.send(Server.bars.one(1)).availability is :on_board) == is_open
  expect member.send(Server.bars.one(4)).availability is :held_back
  expect member.send(Server.request_lists.open()).map(it => (it.status, it.is_unattended))
    == [(:agreed, false), (:waiting, not is_open)]

  asked = member.post_call(asking(member, 1, 100))
  expect asked.status() == if is_open { 200 } else { 400 }
  if is_open { member.send(Server.requests.withdraw(asked.text_at(""))) }
}

test "bars stay if a second storekeeper can sign in, and come back when staff appoint another" {
  play(() => {
    ((_, sam, eve), admin) = (three_keepers(), signed_in("admin"))
    _ = (hired(eve, "ed", :storekeeper), hired(eve, "abe", :applicant))
    _ = [list_bar(eve, 80, 1000), list_bar(sam, 80, 1000)]
    (applicant, shown) = (post_of(eve, "abe"), sam.send(Server.bars.board()))
    set_disabled("eve", true)
    expect shown.size == 2 and sam.send(Server.bars.board()) == shown
    set_disabled("ed", true)
    expect sam.send(Server.bars.board()).map(it => it.number) == [2]
    admin.send(Server.crew.set_job(applicant, :storekeeper))
    expect sam.send(Server.bars.board()) == shown
  })
}

test "a server that starts with a full disk still knows who is disabled" {
  play(() => {
    (_, sam, eve) = three_keepers()
    _ = list_bar(eve, 80, 1000)
    set_disabled("eve", true)
    kill()
    set_disk_fault(:full, optional: true)
    start([])
    expect sam.send(Server.bars.board()).is_empty()
  })
}

test "a request that's sent as the storekeeper is disabled is refused, or shows that it's stuck" {
  play(() => {
    ((_, sam, eve), admin) = (three_keepers(), signed_in("admin"))
    racers = [
      sam.new_call(asking(sam, list_bar(eve, 80, 1000), 100)),
      admin.new_call(Server.people.set_disabled(id_of(admin, "eve"), true)),
    ]
    reply = race(racers)[0]
    flags = sam.send(Server.request_lists.open()).map(it => it.is_unattended)
    expect if reply.status() == 200 {
      flags == [true]
    } else {
      reply.status() == 400 and flags.is_empty()
    }
  })
}
