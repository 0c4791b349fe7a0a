import ./state { employ, is_allowed, shop_named }

test "only its storekeeper changes a shop, and nobody removes one that's in use" {
  expect is_allowed("kay", db => db.shops.put("north", shop_named("Far North")))
  expect not is_allowed(each("max", "abe", "sam"), db => db.shops.put("north", shop_named("Mine")))
  expect not is_allowed("kay", db => db.shops.remove("north"))
}

test "nobody lets themselves in or promotes themselves" {
  expect is_allowed("new", db => employ(edit db, "new", "north", :applicant))
  expect not is_allowed("abe", db => employ(edit db, "abe", "north", :machinist))
  who = each("new", "abe", "max")
  expect not is_allowed(who, Role.admin.rank(), db => employ(edit db, who, "north", :storekeeper))
}

test "only a storekeeper or staff changes a shop's people, and only those who asked to join" {
  expect is_allowed("kay", db => employ(edit db, "abe", "north", :machinist))
  expect is_allowed("clerk", Role.staff.rank(), db => employ(edit db, "max", "north", :storekeeper))
  expect not is_allowed(each("max", "sam"), db => employ(edit db, "abe", "north", :machinist))
  expect not is_allowed("sam", db => db.workers.remove("max"))
  expect not is_allowed("kay", db => employ(edit db, "new", "north", :machinist))
  expect not is_allowed("kay", db => employ(edit db, "max", "south", :machinist))
}

test "a shop always has a storekeeper" {
  expect not is_allowed("new", db => db.shops.put("east", shop_named("East")))
  expect not is_allowed("kay", db => db.workers.remove("kay"))
  expect not is_allowed("kay", db => employ(edit db, "kay", "north", :machinist))
  expect is_allowed("kay", db => {
    employ(edit db, "max", "north", :storekeeper)
    db.workers.remove("kay")
  })
}
