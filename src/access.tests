import calls
import server/access_test { Customer }
import server/request_search
import server/scenarios { TestClient, anonymous, checkpoint }
import server/two_worlds
import ./account { joined, mailed_code, signed_in }
import ./crew { hired, post_of }
import ./main { play }
import ./mills { Mills, ask_for, asking, list_bar, two_mills }
import ./needs { asking_for_need, saving, try_to_ask_for_need }
import ./people { id_of, invited }
import ./reset { use_a_link }
import ./shops { set_up_shop }
import ./requests
import ./retiring { retiring_of, try_to_retire }

// This fails if a user can see or change what's another's, or use what's only for staff. It finds
// each export by itself. What the app is meant to share is listed here.
test "each route keeps users apart" with scenarios {
  set_time_limit(5m)
  access_test.run(play, set_up_users, [
    :shared("/_calls/account/join"),
    :shared("/_calls/reset/*"),
    :shared("/_calls/shops/directory"),
    :shared("/_calls/crew/ask_to_join"),
    :shared("/_calls/bars/board"),
    :shared("/_calls/bars/one"),
    :shared_input("POST /_calls/bars/cuts", "number"),
    :shared("/_calls/search/*"),
    :shared("/_calls/requests/ask"),
    :shared_input("POST /_calls/needs/ask", "number"),
    :shared_reply("POST /_calls/needs/suggestions"),  // It has other shops' bars, as a search does.
    :shared_table("last_word"),  // Any shop's bar can start a need's hour. No query reads this.
  ])
}

// The test above lets a `:shared` route send anything. This one plays a scene twice, changing only
// a secret, and fails if any route then sends an outsider something different.
test "only staff can tell what a member's email address is" with scenarios {
  set_time_limit(5m)
  two_worlds.run(play, worlds => {
    (admin, (bo, _)) = (signed_in("admin"), invited("bo"))
    _ = worlds.secretly_either(
      owner: admin,
      outsiders: [bo, anonymous()],
      () => admin.post_call(Server.people.invite("Ann", "ann@example.com", :member)),
      () => admin.post_call(Server.people.invite("Ann", "amy@example.com", :member)),
    )

    bo.send(Server.crew.ask_to_join(set_up_shop(admin, "North Mill")))
    details = admin.send(Server.shops.mine()).details
    expect bo.send(Server.shops.update(calls.Edit.of(details, details))) fails _
    for outsider in [copy bo, anonymous()] {
      outsider.send(Server.reset.send_link("ann@example.com"))
      use_a_link(outsider)
      try_to_retire(outsider, 1)
      try_to_ask_for_need(outsider, "guess", 1)
    }
  })
}

test "a third shop and the admin can't tell that one shop has asked another for steel"
    with scenarios {
  set_time_limit(5m)
  two_worlds.run(play, worlds => {
    (Mills { kay, mia, .. }, eve) = (two_mills(), joined("eve"))
    (_, number) = (set_up_shop(eve, "East Mill"), list_bar(kay, 80, 1000))
    call = asking(mia, number, 600)
    outsiders = [copy eve, signed_in("admin"), anonymous()]
    _ = worlds.secretly(owner: mia, outsiders, () => mia.post_call(call))
    eve.send(Server.requests.withdraw(ask_for(eve, number, 1000)))
    for outsider in outsiders {
      use_a_link(outsider)
      try_to_retire(outsider, number)
      try_to_ask_for_need(outsider, "guess", number)
    }
  })
}

test "no sequence of calls breaks a rule, or panics" (seed: request_search.Seed) with scenarios {
  set_time_limit(10m)
  request_search.run(play, seed, set_up_users, requests: 250)
}

// List what a lower role may use after `except`, so that a route that's added later is refused too.
const only_for_admins = """
  /_calls/people/* except /_calls/people/list /_calls/people/invite /_calls/people/withdraw
  /_calls/people/set_disabled
  """

// This is called for each of two users, on one server. If the test can't make an export work, it
// prints a line to add here, and a release waits for that.
fn set_up_users(name: Str) -> Customer {
  (user, signed_out, admin) = (joined(name), joined("old-{name}"), signed_in("admin"))
  expect signed_out.post("/_calls/sign_out", "").status() == 204
  (clerk, _) = invited("clerk-{name}", :staff)
  _ = set_up_shop(user, "{name} mill")
  (disabled, removed) =
    (hired(user, "disabled-{name}", :storekeeper), hired(user, "removed-{name}", :storekeeper))
  disabled_id = copy post_of(user, "disabled-{name}").value.user_id
  (leaver, leaver_id) = invited("left-{name}", :staff)
  machinist = hired(user, "turner-{name}")
  removal = user.new_call(Server.crew.remove(post_of(user, "removed-{name}")))
  number = list_bar(user, 80, 1000)
  ids = List.filled_by(
    3,
    _ => machinist.send(asking(machinist, number, 400, purpose: "{name} pump")),
  )
  user.send(Server.requests.agree(ids[0], "{name} agrees"))
  keep_needs(user, machinist, name)
  wrong = list_bar(user, 80, 1000)
  user.send(Server.requests.agree(ask_for(machinist, wrong, 400), ""))
  user.send(retiring_of(user, wrong))

  // This refused call shows the search a retirement that the storekeeper can still make.
  expect machinist.send(retiring_of(user, number)) fails e and e.kind is :forbidden
  _ = hired(user, "gone-{name}")
  user.send(Server.crew.remove(post_of(user, "gone-{name}")))
  joined("waiting-{name}").send(Server.crew.ask_to_join(user.send(Server.shops.mine()).id))
  leave_invitation_open(admin, user, "invited-{name}")
  use_a_link(user)
  Customer {
    people: [user, machinist],
    staff: [copy admin, copy clerk],  // They may see every user's data.
    staff_only: ["/_calls/people/*"],
    refused: [(signed_out, "/_calls/account/my_name"), (clerk, only_for_admins)],
    leavers: [
      (leaver, admin.new_call(Server.people.set_disabled(leaver_id, true))),
      (disabled, admin.new_call(Server.people.set_disabled(disabled_id, true))),
      (removed, removal),
    ],
  }
}

// The two refused calls show the search the invitation's id and its code, while both still work.
fn leave_invitation_open(admin: TestClient, user: TestClient, name: Str) {
  since = checkpoint()
  admin.send(Server.people.invite(name, "{name}@example.com", :member))
  expect user.send(Server.people.withdraw(id_of(admin, name))) fails e and e.kind is :forbidden
  expect user.send(Server.reset.set_password(mailed_code(name, since), "short")) fails e
    and e.kind is :invalid
}

// Leaves one need cancelled, one met, and one open with a waiting request.
fn keep_needs(keeper: TestClient, machinist: TestClient, name: Str) {
  (first, second) = (list_bar(keeper, 80, 2000), list_bar(keeper, 80, 2000))
  ids = List.filled_by(3, _ => machinist.send(saving("{name} roller")))
  keeper.send(Server.needs.cancel(ids[0]))
  _ = machinist.send(asking_for_need(machinist, ids[1], first))
  keeper.send(Server.requests.agree(machinist.send(asking_for_need(machinist, ids[1], second)), ""))
  _ = machinist.send(asking_for_need(machinist, ids[2], first))
}
