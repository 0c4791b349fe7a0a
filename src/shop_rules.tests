import server/members
import server/saved_state
import ./bar_rows { Bar }
import ./request_rows { Ask }
import ./sample_rows {
  broken_rule, employ, is_allowed, north_bar, sample_state, sams_ask, set_request, shop_named,
}
import ./state { database }

test "only its storekeeper changes a shop, and nobody removes one that's in use" {
  expect is_allowed("kay", db => db.shops.put("north", shop_named("Far North")))
  rank = each(Role.member, :admin).rank()
  expect not is_allowed(
    each("max", "abe", "sam"),
    rank,
    db => db.shops.put("north", shop_named("Mine")),
  )
  expect not is_allowed("kay", db => db.shops.remove("north"))
}

test "no shop takes a name that looks like another's" {
  expect broken_rule(sample_state(), "kay", db => db.shops.put("north", shop_named("So uth")))
    == "no shop takes a name that looks like another's"
  expect is_allowed("kay", db => db.shops.put("north", shop_named("No rth")))
}

test "nobody lets themselves in or promotes themselves" {
  expect is_allowed("new", db => employ(edit db, "new", "north", :applicant))
  expect not is_allowed("abe", db => employ(edit db, "abe", "north", :machinist))
  expect broken_rule(sample_state(), "sam", db => employ(edit db, "sam", "north", :storekeeper))
    == "nobody lets themselves in or promotes themselves"
  who = each("new", "abe", "max")
  expect not is_allowed(who, Role.admin.rank(), db => employ(edit db, who, "north", :storekeeper))
}

// The rule that a member of staff breaks, if any, by making this edit and mailing those people.
fn rule_against_clerk(mailed: [Str], make_edit: fn(edit State)) -> Text? {
  before = sample_state()
  var after = copy before, tx = saved_state.fake_tx("clerk", Moment.epoch(), Role.staff.rank())
  make_edit(edit after)
  for user_id in mailed { staff_mail.tell(edit tx, user_id, "") }
  saved_state.run_rules(before, after, edit tx)
  tx.broken_rule.map(rule => Text(rule.text()))
}

test "staff don't change a shop's people unless each machinist and storekeeper is mailed" {
  mailed: List<Str> = each([], ["kay"], ["max", "abe", "sam"])
  rule = "staff don't change another shop's people without mail to that shop"
  expect rule_against_clerk(mailed, db => employ(edit db, "abe", "north", :machinist)) == rule
  expect rule_against_clerk(mailed, db => db.workers.remove(each("abe", "max"))) == rule
}

test "only a storekeeper or staff changes a shop's people, and only those who asked to join" {
  expect is_allowed("kay", db => employ(edit db, "abe", "north", :machinist))
  expect rule_against_clerk(["kay", "max"], db => employ(edit db, "max", "north", :storekeeper))
    is none
  expect not is_allowed(each("max", "sam"), db => employ(edit db, "abe", "north", :machinist))
  expect not is_allowed("sam", db => db.workers.remove("max"))
  expect not is_allowed("kay", db => employ(edit db, "new", "north", :machinist))
  expect not is_allowed("kay", db => employ(edit db, "max", "south", :machinist))
}

test "a shop always has a storekeeper" {
  expect not is_allowed("new", db => db.shops.put("east", shop_named("East")))
  expect not is_allowed("kay", db => db.workers.remove("kay"))
  expect not is_allowed("kay", db => employ(edit db, "kay", "north", :machinist))
  expect is_allowed("kay", db => {
    employ(edit db, "max", "north", :storekeeper)
    db.workers.remove("kay")
  })
}

type Tie = nothing | applicant | bar | open_request | closed_request

test "a shop goes with its last storekeeper only if nothing else refers to it" {
  var before = sample_state()
  before.shops.put("east", shop_named("East"))
  employ(edit before, "eve", "east", :storekeeper)
  (tie, to_east) = (Tie.all[each(0..Tie.all.size)], Ask { ..sams_ask, supplier_id: "east" })
  match tie {
    :nothing => {}
    :applicant => employ(edit before, "ed", "east", :applicant)
    :bar => before.bars.put(2, Bar { ..north_bar(), shop_id: "east" })
    :open_request => set_request(edit before, "third", :waiting, ask: to_east)
    :closed_request => set_request(edit before, "third", :declined, ask: to_east)
  }

  broken = broken_rule(before, "eve", db => {
    db.workers.remove("eve")
    db.shops.remove("east")
  })

  expect broken == if tie is :nothing { none } else { some("only its storekeeper changes a shop") }
}

test "nobody works at a shop that doesn't exist" {
  broken = broken_rule(
    sample_state(),
    "new",
    db => employ(edit db, "new", "east", each(:applicant, :storekeeper)),
  )
  expect broken == "every bar and worker has a shop"
}

test "a shop's last storekeeper who can sign in keeps that job" {
  var before = sample_state(), tx = saved_state.fake_tx("kay", Moment.epoch())
  kit = members.add_account(edit tx, "kit@example.com", members.no_password(), database).to_member()
  is_disabled = each(false, true)
  if is_disabled {
    members.disable(edit tx, kit.id, members.allowed_by_app(), database)
  }

  employ(edit before, kit.id, "north", :storekeeper)
  var after = copy before
  after.workers.remove("kay")
  expect keeps_one_who_can_sign_in(before, after, tx) == not is_disabled
}

test "a new request goes only to a shop that has a storekeeper who can sign in" {
  var before = sample_state(), tx = saved_state.fake_tx("sam", Moment.epoch())
  kit = members.add_account(edit tx, "kit@example.com", members.no_password(), database).to_member()
  is_disabled = each(false, true)
  if is_disabled {
    members.disable(edit tx, kit.id, members.allowed_by_app(), database)
  }

  before.workers.remove("kay")
  employ(edit before, kit.id, "north", :storekeeper)
  var after = copy before
  set_request(edit after, "new", :waiting)
  saved_state.run_rules(before, after, edit tx)
  expect (tx.broken_rule is not none) == is_disabled
}
