import ./bar_rows { Bar }
import ./state { is_allowed, north_bar }

test "only its shop's storekeeper lists or changes a bar" {
  number = each(1, 2)
  shorter = Bar { ..north_bar(), length: 500 }
  expect is_allowed("kay", db => db.bars.put(number, shorter))
  expect not is_allowed(each("max", "abe", "sam"), db => db.bars.put(number, shorter))
}

test "a bar isn't deleted, or moved to another shop" {
  expect not is_allowed("kay", db => db.bars.remove(1))
  expect not is_allowed(each("kay", "sam"), db => db.bars.put(1, Bar {
    ..north_bar(),
    shop_id: "south",
  }))
}
