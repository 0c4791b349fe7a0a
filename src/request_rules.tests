import server/private_rows { Private }
import ../share/sizes { Length }
import ./request_rows { Ask }
import ./state { cut_for, force_cut, is_allowed, sams_ask, set_request }

test "a request is made in one's own name and shop, to the shop that has the bar" {
  expect is_allowed("sam", db => set_request(edit db, "new", :waiting))
  expect not is_allowed("sam", db => set_request(edit db, "new", :agreed))
  expect not is_allowed("sam", db => set_request(edit db, "new", :waiting, ask: Ask {
    ..sams_ask,
    supplier_id: "south",
  }))

  expect not is_allowed(each("sam", "max"), db => set_request(edit db, "new", :waiting, ask: Ask {
    ..sams_ask,
    asker_id: "max",
  }))
}

test "each side takes only its own steps, and neither alters what was asked" {
  expect is_allowed("sam", db => set_request(edit db, "first", :withdrawn))
  expect is_allowed("kay", db => set_request(edit db, "first", :declined))
  expect not is_allowed("kay", db => set_request(edit db, "first", each(:withdrawn, :collected)))
  expect not is_allowed(each("sam", "max"), db => set_request(edit db, "first", :declined))
  expect not is_allowed("kay", db => set_request(edit db, "first", :declined, ask: Ask {
    ..sams_ask,
    length: 1,
  }))

  expect not is_allowed("sam", db => db.requests.remove("first"))

  declined = Request { ask: sams_ask, status: :declined, updated_at: Moment.epoch() }
  expect not is_allowed("kay", db => db.requests.put("first", Private("east", declined)))
}

fn may_grant(ids: [Str], piece: Length) -> Bool {
  is_allowed("kay", db => {
    force_cut(edit db, cut_for("first", piece, 3), 997 - piece)
    for id in ids { set_request(edit db, id, :agreed) }
  })
}

test "an agreed request has a cut of its own, of the length that was asked for" {
  expect may_grant(["first"], 600)
  expect not may_grant(["first", "second"], 600) and not may_grant(["second"], 600)
  expect not may_grant(["first"], each(599, 601))
  expect not is_allowed("kay", db => set_request(edit db, "first", :agreed))
}
