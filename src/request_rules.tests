import server/private_rows { Private }
import ./request_rows { Ask }
import ./state { is_allowed, sams_ask, set_request }

test "a request is made in one's own name and shop, to the shop that has the bar" {
  expect is_allowed("sam", db => set_request(edit db, "new", :waiting))
  expect not is_allowed("sam", db => set_request(edit db, "new", :agreed))
  expect not is_allowed("sam", db => set_request(edit db, "new", :waiting, ask: Ask {
    ..sams_ask,
    supplier_id: "south",
  }))

  expect not is_allowed(each("sam", "max"), db => set_request(edit db, "new", :waiting, ask: Ask {
    ..sams_ask,
    asker_id: "max",
  }))
}

test "each side takes only its own steps, and neither alters what was asked" {
  expect is_allowed("sam", db => set_request(edit db, "first", :withdrawn))
  expect is_allowed("kay", db => set_request(edit db, "first", :declined))
  expect not is_allowed("kay", db => set_request(edit db, "first", each(:withdrawn, :collected)))
  expect not is_allowed(each("sam", "max"), db => set_request(edit db, "first", :declined))
  expect not is_allowed("kay", db => set_request(edit db, "first", :declined, ask: Ask {
    ..sams_ask,
    length: 1,
  }))

  expect not is_allowed("sam", db => db.requests.remove("first"))

  declined = Request { ask: sams_ask, status: :declined, updated_at: Moment.epoch() }
  expect not is_allowed("kay", db => db.requests.put("first", Private("east", declined)))
}
