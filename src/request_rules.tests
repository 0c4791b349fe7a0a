import server/private_rows { Private }
import ../share/sizes { Length }
import ./bar_rows { Bar }
import ./request_rows { Ask, Status }
import ./roles { Role }
import ./sample_rows {
  broken_rule, cut_for, employ, force_cut, is_allowed, north_bar, retired_bar, rule_against_cut,
  sample_state, sams_ask, set_request, set_warned,
}

test "a request is made in one's own name and shop, to the shop that has the bar" {
  expect is_allowed("sam", db => set_request(edit db, "new", :waiting))
  expect not is_allowed("sam", db => set_request(edit db, "new", :agreed))
  expect not is_allowed("sam", db => set_request(edit db, "new", :waiting, ask: Ask {
    ..sams_ask,
    supplier_id: "south",
  }))

  expect not is_allowed(each("sam", "max"), db => set_request(edit db, "new", :waiting, ask: Ask {
    ..sams_ask,
    asker_id: "max",
  }))
}

test "each side takes only its own steps, and neither alters what was asked" {
  expect is_allowed("sam", db => set_request(edit db, "first", :withdrawn))
  expect is_allowed("kay", db => set_request(edit db, "first", :declined))
  expect not is_allowed("kay", db => set_request(edit db, "first", each(:withdrawn, :collected)))
  expect not is_allowed(each("sam", "max"), db => set_request(edit db, "first", :declined))
  expect not is_allowed("kay", db => set_request(edit db, "first", :declined, ask: Ask {
    ..sams_ask,
    length: 1,
  }))

  expect not is_allowed("sam", db => db.requests.remove("first"))

  declined = Request { ask: sams_ask, status: :declined, updated_at: Moment.epoch() }
  expect not is_allowed("kay", db => db.requests.put("first", Private("east", declined)))
}

// Every step that anyone may take with South's request for North's bar.
table may_step(who: Str, was: Status, status: Status) -> Bool {
  "sam" or "mia" | :waiting | :withdrawn                => true
  "kay"          | :waiting | :agreed or :declined      => true
  "kay"          | :agreed  | :collected or :called_off => true
  _              | _        | _                         => false
}

test "nobody takes any other step, even as an admin, so a request is answered once" {
  for was in Status.all {
    var before = sample_state()
    employ(edit before, "mia", "south", :machinist)
    employ(edit before, "sue", "south", :applicant)
    set_request(edit before, "first", was)
    for status in Status.all.filter(it => it != was) {
      for who in ["kay", "max", "abe", "sam", "mia", "sue", "new"] {
        broken = broken_rule(before, who, Role.admin.rank(), db => {
          if status is :agreed { force_cut(edit db, cut_for("first", 600, 3), 397) }
          set_request(edit db, "first", status)
        })

        expect (broken is none) == may_step(who, was, status)
      }
    }
  }
}

test "asking, withdrawing and declining take no metal" {
  (id, status) = each(("new", Status.waiting), ("own", :withdrawn), ("own", :declined))
  own = Request { ask: Ask { ..sams_ask, asker_id: "kay" }, updated_at: Moment.epoch() }
  var before = sample_state()
  before.requests.put("own", Private("north", own))
  broken = broken_rule(before, "kay", db => {
    db.requests.put(id, Private("north", Request { ..own, status }))
    db.bars.put(1, Bar { ..north_bar(), length: 400 })
  })

  expect broken == "a request changes its bar's length only by a cut"
}

fn may_grant(ids: [Str], piece: Length) -> Bool {
  is_allowed("kay", db => {
    force_cut(edit db, cut_for("first", piece, 3), 997 - piece)
    for id in ids { set_request(edit db, id, :agreed) }
  })
}

test "an agreed request has a cut of its own, of the length that was asked for" {
  expect may_grant(["first"], 600)
  expect not may_grant(["first", "second"], 600) and not may_grant(["second"], 600)
  expect not may_grant(["first"], each(599, 601))
  expect not is_allowed("kay", db => set_request(edit db, "first", :agreed))
}

test "a request isn't granted from another grade or diameter" {
  ask = each(Ask { ..sams_ask, grade: :en24 }, Ask { ..sams_ask, diameter: 79.99 })
  var before = sample_state()
  set_request(edit before, "first", :waiting, ask)
  broken = broken_rule(before, "kay", db => {
    force_cut(edit db, cut_for("first", 600, 3), 397)
    set_request(edit db, "first", :agreed, ask)
  })

  expect broken is not none
}

test "a bar goes whole only if it covers the request and has no room for the blade" {
  expect rule_against_cut(each(997.01, 1000), 1000, 0, 0) is none
  expect rule_against_cut(997, 997, 3, 0) is none
  expect rule_against_cut(each(600, 997), 1000, 0, 0)
    == "an agreed request leaves its remainder listed"
  expect rule_against_cut(1000.01, 1000, 0, 0) is not none
}

test "a piece comes from a bar that's on the board, and its remainder stays there" {
  (was_held_back, is_held_back) = (each(false, true), each(false, true))
  var before = sample_state()
  before.bars.put(1, Bar { ..north_bar(), is_held_back: was_held_back })
  broken = broken_rule(before, "kay", db => {
    force_cut(edit db, cut_for("first", 600, 3), 397)
    _ = db.bars.update(1, bar => { bar.is_held_back = is_held_back })
    set_request(edit db, "first", :agreed)
  })

  expect (broken is not none) == (was_held_back or is_held_back)
}

const needs_agreement = "a bar is cut only by agreeing to a request for it"

test "a bar isn't cut for a request that waits, is declined or doesn't exist" {
  (id, status) = each(("first", Status.waiting), ("first", :declined), ("made up", :waiting))
  broken = broken_rule(sample_state(), "kay", db => {
    force_cut(edit db, cut_for(id, 600, 3), 397)
    set_request(edit db, "first", status)
  })

  expect broken == needs_agreement
}

test "a request that has been agreed isn't cut again" {
  var before = sample_state()
  set_request(edit before, "first", :agreed)
  broken = broken_rule(before, "kay", db => {
    force_cut(edit db, cut_for("first", 600, 3), 397)
    set_request(edit db, "first", each(:agreed, :collected, :called_off))
  })

  expect broken == needs_agreement
}

test "agreeing doesn't cut a second bar too" {
  var before = sample_state()
  before.bars.put(2, north_bar())
  broken = broken_rule(before, "kay", db => {
    force_cut(edit db, cut_for("first", 600, 3), 397)
    db.bars.put(2, db.bars.get(1) else panic("it was just cut"))
    set_request(edit db, "first", :agreed)
  })

  expect broken == needs_agreement
}

test "a request isn't met by a cut that was already there" {
  var before = sample_state()
  force_cut(edit before, cut_for("first", 600, 3), 397)
  expect broken_rule(before, "kay", db => set_request(edit db, "first", :agreed))
    == "no two requests are granted the same metal"
}

const needs_warning = "a retired bar's requests are closed, with a warning"

test "nobody asks for a retired bar" {
  var before = sample_state()
  before.bars.put(1, retired_bar())
  expect broken_rule(before, "sam", db => set_request(edit db, "new", :waiting)) == needs_warning
}

test "a request that's closed as its bar is retired gets the warning, and no other does" {
  (is_retiring, is_warned) = (each(false, true), each(false, true))
  var before = sample_state()
  before.requests.remove("second")
  broken = broken_rule(before, "kay", db => {
    if is_retiring { db.bars.put(1, retired_bar()) }
    set_request(edit db, "first", :declined)
    if is_warned { set_warned(edit db, "first", :declined) }
  })

  expect broken == if is_retiring == is_warned { none } else { some(needs_warning) }
}

test "of the requests that are over, only a collected one is warned, and nothing else of it changes" {
  was = each(Status.declined, :withdrawn, :collected, :called_off)
  reply = each("", "Altered")
  var before = sample_state()
  before.requests.remove("second")
  set_request(edit before, "first", was)
  warned = Request {
    ask: sams_ask,
    status: was,
    reply,
    updated_at: Moment.epoch(),
    is_warned: true,
  }

  broken = broken_rule(before, "kay", db => {
    db.bars.put(1, retired_bar())
    db.requests.put("first", Private("south", warned))
  })

  expect (broken is none) == (was is :collected and reply == "")
}

const over_limit = "no shop gets over 50 requests from another in a day"

// The sample has two of South's requests already.
test "a request isn't a shop's 51st of another in 24 hours, however the others ended" {
  (count, age) = (each(49, 50), each(24h, 24h - 1ms, 0ms, 0ms - 1h))
  var before = sample_state()
  for i in 2..count {
    ask = Ask { ..sams_ask, asker_id: "mia", bar_number: i, at: Moment.epoch() - age }
    set_request(edit before, "earlier {i}", Status.all[i % Status.all.size], ask)
  }

  broken = broken_rule(before, "sam", db => set_request(edit db, "new", :waiting))
  expect broken == if count == 50 and age < 24h { some(over_limit) } else { none }
}

test "nobody gets around the limit by a batch, or by a false time" {
  batch = broken_rule(sample_state(), "sam", db => {
    for i in 0..49 { set_request(edit db, "new {i}", :waiting) }
  })

  early = Ask { ..sams_ask, at: Moment.epoch() - 24h }
  backdated = broken_rule(sample_state(), "sam", db => set_request(edit db, "new", :waiting, early))
  expect batch == over_limit and backdated == over_limit
}
