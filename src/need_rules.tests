import server/private_rows { Private }
import ./need_rows { Brief }
import ./roles { Role }
import ./state { broken_rule, employ, is_allowed, sample_state, sams_brief, set_need }

test "a need is saved open, in one's own name and shop" {
  expect is_allowed("sam", db => set_need(edit db, "new", :open))
  expect not is_allowed("sam", db => set_need(edit db, "new", each(:cancelled, :met("first"))))
  kays = Brief { ..sams_brief, saver_id: "kay" }
  expect not is_allowed(each("sam", "kay"), db => set_need(edit db, "new", :open, kays))
}

test "a shop has at most thirty needs that are open or met" {
  var before = sample_state()
  for i in 0..29 {
    set_need(edit before, "{i}", if i < 9 { :met("") } else { :open })
  }

  set_need(edit before, "finished", :finished(""))
  set_need(edit before, "cancelled", :cancelled)
  expect broken_rule(before, "sam", db => set_need(edit db, "new", :open)) is none
  set_need(edit before, "thirtieth", :open)
  expect broken_rule(before, "sam", db => set_need(edit db, "new", :open)) is not none
}

test "only its own shop cancels a need, and only an open one, which stays cancelled" {
  var before = sample_state()
  employ(edit before, "sue", "south", :applicant)
  was = each(need_rows.Status.open, :met("first"), :finished("first"))
  set_need(edit before, "pump", was)
  for who in ["sam", "sue", "kay"] {
    broken =
      broken_rule(before, who, Role.admin.rank(), db => set_need(edit db, "pump", :cancelled))
    expect (broken is none) == (who == "sam" and was is :open)
  }

  set_need(edit before, "pump", each(:cancelled, :finished("first")))
  expect broken_rule(before, "sam", db => set_need(edit db, "pump", :open)) is not none
}

test "a need isn't altered, moved, or removed while its shop is there" {
  var before = sample_state()
  set_need(edit before, "pump", :open)
  urgent = Brief { ..sams_brief, is_urgent: true }
  moved = Private("north", Need { brief: sams_brief, status: :cancelled })
  expect broken_rule(before, "sam", db => set_need(edit db, "pump", :cancelled, urgent)) is not none
  expect broken_rule(before, each("sam", "kay"), db => db.needs.put("pump", moved)) is not none
  expect broken_rule(before, "sam", db => db.needs.remove("pump")) is not none
}
