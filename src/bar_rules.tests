import ./bar_rows { Bar }
import ./state { cut_for, force_cut, is_allowed, north_bar }

test "only its shop's storekeeper lists or changes a bar" {
  (number, cuts) = each((1, north_bar().cuts), (2, []))
  shorter = Bar { ..north_bar(), length: 500, cuts }
  expect is_allowed("kay", db => db.bars.put(number, shorter))
  expect not is_allowed(each("max", "abe", "sam"), db => db.bars.put(number, shorter))
}

test "a bar isn't deleted, or moved to another shop" {
  expect not is_allowed("kay", db => db.bars.remove(1))
  expect not is_allowed(each("kay", "sam"), db => db.bars.put(1, Bar {
    ..north_bar(),
    shop_id: "south",
  }))
}

test "a cut takes its piece and the shop's saw width, unless it's the whole bar" {
  expect is_allowed("kay", db => force_cut(edit db, cut_for("first", 600, 3), 397))
  expect is_allowed("kay", db => force_cut(edit db, cut_for("first", 1000, 0), 0))
  expect not is_allowed("kay", db => force_cut(edit db, cut_for("first", 600, 0), 400))
  expect not is_allowed("kay", db => force_cut(edit db, cut_for("first", 600, 2), 398))
  expect not is_allowed("kay", db => force_cut(edit db, cut_for("first", 600, 3), 396))
}

test "a bar that has been cut keeps its cuts, its grade and its diameter, and doesn't grow" {
  was = north_bar()
  for bar in [
    Bar { ..was, cuts: [] },
    Bar { ..was, cuts: [cut_for("earlier", 100, 3)] },
    Bar { ..was, grade: :en24 },
    Bar { ..was, diameter: 81 },
    Bar { ..was, length: 1001, uncut_length: 1204 },
  ] {
    expect not is_allowed("kay", db => db.bars.put(1, bar))
  }
}
