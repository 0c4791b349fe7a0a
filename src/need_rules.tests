import server/private_rows { Private }
import ./need_rows { Brief }
import ./request_rows { Status }
import ./roles { Role }
import ./sample_rows {
  broken_rule, cut_for, employ, force_cut, is_allowed, north_bar, sample_state, sams_ask,
  sams_brief, set_need, set_request,
}

test "a need is saved open, in one's own name and shop" {
  expect is_allowed("sam", db => set_need(edit db, "new", :open))
  expect not is_allowed("sam", db => set_need(edit db, "new", each(:cancelled, :met("first"))))
  kays = Brief { ..sams_brief, saver_id: "kay" }
  expect not is_allowed(each("sam", "kay"), db => set_need(edit db, "new", :open, kays))
}

test "a shop has at most thirty needs that are open or met" {
  var before = sample_state()
  for i in 0..29 {
    set_need(edit before, "{i}", if i < 9 { :met("") } else { :open })
  }

  set_need(edit before, "finished", :finished(""))
  set_need(edit before, "cancelled", :cancelled)
  expect broken_rule(before, "sam", db => set_need(edit db, "new", :open)) is none
  set_need(edit before, "thirtieth", :open)
  expect broken_rule(before, "sam", db => set_need(edit db, "new", :open)) is not none
}

test "only its own shop cancels a need, and only an open one, which stays cancelled" {
  var before = sample_state()
  employ(edit before, "sue", "south", :applicant)
  was = each(need_rows.Status.open, :met("first"), :finished("first"))
  set_need(edit before, "pump", was)
  for who in ["sam", "sue", "kay"] {
    broken =
      broken_rule(before, who, Role.admin.rank(), db => set_need(edit db, "pump", :cancelled))
    expect (broken is none) == (who == "sam" and was is :open)
  }

  set_need(edit before, "pump", each(:cancelled, :finished("first")))
  expect broken_rule(before, "sam", db => set_need(edit db, "pump", :open)) is not none
}

test "a need isn't altered, moved, or removed while its shop is there" {
  var before = sample_state()
  set_need(edit before, "pump", :open)
  urgent = Brief { ..sams_brief, is_urgent: true }
  moved = Private("north", Need { brief: sams_brief, status: :cancelled })
  expect broken_rule(before, "sam", db => set_need(edit db, "pump", :cancelled, urgent)) is not none
  expect broken_rule(before, each("sam", "kay"), db => db.needs.put("pump", moved)) is not none
  expect broken_rule(before, "sam", db => db.needs.remove("pump")) is not none
}

// ## A need's requests

const for_pump: Ask = Ask {
  ..sams_ask,
  length: 610,
  shaft: sams_brief.search.shaft,
  need_id: "pump",
}

const of_bar_2: Ask = Ask { ..for_pump, bar_number: 2 }

// North has six such bars, and South's need has a request for the first in that status.
fn with_need(status: need_rows.Status, first: Status) -> State {
  var db = sample_state()
  for number in 2..=6 { db.bars.put(number, north_bar()) }
  set_need(edit db, "pump", status)
  set_request(edit db, "first", first, for_pump)
  db
}

fn agree_first(edit db: State) {
  force_cut(edit db, cut_for("first", 610, 3), 387)
  set_request(edit db, "first", :agreed, for_pump)
}

test "agreeing has to meet the need and withdraw the rest, and a supplier withdraws no other way" {
  var before = with_need(:open, :waiting)
  set_request(edit before, "rival", :waiting, of_bar_2)
  (agrees, meets, withdraws) = (each(true, false), each(true, false), each(true, false))
  broken = broken_rule(before, "kay", db => {
    if agrees { agree_first(edit db) }
    if meets { set_need(edit db, "pump", :met("first")) }
    if withdraws { set_request(edit db, "rival", :withdrawn, of_bar_2) }
  })

  expect (broken is none) == (agrees == meets and meets == withdraws)
}

test "meeting a need doesn't let a supplier withdraw a request that isn't for it" {
  broken = broken_rule(with_need(:open, :waiting), "kay", db => {
    agree_first(edit db)
    set_need(edit db, "pump", :met("first"))
    set_request(edit db, "second", :withdrawn)
  })

  expect broken == "each side of a request takes only its own steps"
}

test "a need that has a piece gets no second one, even from a request that was left waiting" {
  var before = with_need(:met("rival"), :waiting)
  set_request(edit before, "rival", :agreed, of_bar_2)
  broken = broken_rule(before, "kay", db => {
    agree_first(edit db)
    set_need(edit db, "pump", each(:met("rival"), :met("first")))
  })

  expect broken is not none
}

test "a met need follows its piece, and changes in no other way" {
  piece = each(Status.agreed, :called_off, :collected)
  status = each(need_rows.Status.met("first"), :open, :finished("first"), :finished("second"))
  broken = broken_rule(with_need(:met("first"), :agreed), "kay", db => {
    set_request(edit db, "first", piece, for_pump)
    set_need(edit db, "pump", status)
  })

  expect (broken is none)
    == ((piece, status) is (:agreed, :met(_))
      | (:called_off, :open)
      | (:collected, :finished("first")))
}

test "cancelling leaves no request waiting" {
  broken =
    broken_rule(with_need(:open, :waiting), "sam", db => set_need(edit db, "pump", :cancelled))
  expect broken == "a need that's met or cancelled leaves no request waiting"
}

fn may_add(before: State, ask: Ask) -> Bool {
  broken_rule(before, "sam", db => set_request(edit db, "new", :waiting, ask)) is none
}

test "a new request has to suit an open need of its own shop" {
  open = with_need(:open, :declined)
  shaft = sams_brief.search.shaft
  expect may_add(open, for_pump)
  expect may_add(open, Ask {
    ..for_pump,
    grade: :aisi_1045,
    shaft: Shaft { ..shaft, grade: :aisi_1045 },
  })

  for unfit in [
    Ask { ..for_pump, grade: :en19, shaft: Shaft { ..shaft, grade: :en19 } },
    Ask { ..for_pump, grade: :aisi_1045 },
    Ask { ..for_pump, diameter: 79.99 },
    Ask { ..for_pump, length: 609.99 },
    Ask { ..for_pump, purpose: "Spare" },
    Ask { ..for_pump, is_urgent: true },
    Ask { ..for_pump, need_id: "none such" },
  ] {
    expect not may_add(open, unfit)
  }

  expect not may_add(with_need(each(:cancelled, :met("first")), :declined), for_pump)
  var foreign = copy open
  foreign.needs.put("pump", Private("north", Need { brief: sams_brief }))
  expect not may_add(foreign, for_pump)
}

test "a need has five waiting requests at most, and one for any bar" {
  var before = with_need(:open, :waiting)
  expect not may_add(before, for_pump)
  for bar_number in 3..=5 {
    set_request(edit before, "{bar_number}", :waiting, Ask { ..for_pump, bar_number })
  }

  expect may_add(before, of_bar_2)
  set_request(edit before, "6", :waiting, Ask { ..for_pump, bar_number: 6 })
  expect not may_add(before, of_bar_2)
}
