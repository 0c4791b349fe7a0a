import ./bar_rows { Bar, Cut }
import ./request_rows { Status }
import ./roles { Role }
import ./sample_rows {
  broken_rule, cut_for, is_allowed, north_bar, retired_bar, rule_against_cut, sample_state,
  set_request, set_warned,
}

test "only its shop's storekeeper lists or changes a bar" {
  (number, cuts) = each((1, north_bar().cuts), (2, []))
  shorter = Bar { ..north_bar(), length: 500, cuts }
  expect is_allowed("kay", db => db.bars.put(number, shorter))
  rank = each(Role.member, :admin).rank()
  expect not is_allowed(each("max", "abe", "sam"), rank, db => db.bars.put(number, shorter))
}

test "a bar isn't deleted, or moved to another shop" {
  expect not is_allowed("kay", db => db.bars.remove(1))
  expect not is_allowed(each("kay", "sam"), db => db.bars.put(1, Bar {
    ..north_bar(),
    shop_id: "south",
  }))
}

test "a cut takes its piece and the shop's saw width, unless it's the whole bar" {
  expect rule_against_cut(600, 600, 3, 397) is none
  expect rule_against_cut(1000, 1000, 0, 0) is none
  rule = "a cut takes its piece and the saw's width, and is never undone"
  expect rule_against_cut(600, 600, 0, 400) == rule
  expect rule_against_cut(600, 600, 2, 398) == rule
  expect rule_against_cut(600, 600, 3, 396) == rule
}

test "a new bar has no cuts" {
  expect not is_allowed("kay", db => db.bars.put(2, north_bar()))
}

test "a bar that has been cut keeps its cuts, its grade and its diameter, and doesn't grow" {
  was = north_bar()
  for bar in [
    Bar { ..was, cuts: [] },
    Bar { ..was, cuts: [cut_for("earlier", 100, 3)] },
    Bar { ..was, grade: :en24 },
    Bar { ..was, diameter: 81 },
    Bar { ..was, length: 1001, uncut_length: 1204 },
    Bar { ..was, uncut_length: 1204 },
  ] {
    expect not is_allowed("kay", db => db.bars.put(1, bar))
  }
}

test "a cut bar that was corrected to be shorter doesn't grow back" {
  var before = sample_state()
  before.bars.put(1, Bar { ..north_bar(), length: 900 })
  expect broken_rule(before, "kay", db => db.bars.put(1, north_bar())) is not none
}

test "a new cut doesn't alter an earlier one" {
  cuts: List<Cut> = [cut_for("earlier", 100, 3), cut_for("first", 600, 3)]
  expect not is_allowed("kay", db => {
    db.bars.put(1, Bar { ..north_bar(), length: 397, cuts })
    set_request(edit db, "first", :agreed)
  })
}

const is_final = "a bar is retired for good, and leaves nobody relying on it"

test "a bar isn't retired while a request waits, or a piece is agreed or collected with no warning" {
  for status in Status.all {
    var before = sample_state()
    set_request(edit before, "first", status)
    broken = broken_rule(before, "kay", db => {
      db.bars.put(1, retired_bar())
      set_warned(edit db, "second", :declined)
    })

    expect broken == if status is :waiting | :agreed | :collected { some(is_final) } else { none }
  }
}

test "a retired bar never changes" {
  var before = sample_state()
  before.bars.put(2, retired_bar())
  for bar in [
    north_bar(),
    Bar { ..retired_bar(), length: 500 },
    Bar { ..retired_bar(), is_held_back: true },
  ] {
    expect broken_rule(before, "kay", db => db.bars.put(2, bar)) == is_final
  }
}

test "a bar with no cut isn't retired" {
  var before = sample_state()
  before.bars.put(2, Bar { ..north_bar(), cuts: [] })
  uncut = Bar { ..retired_bar(), cuts: [] }
  expect broken_rule(before, "kay", db => db.bars.put(each(2, 3), uncut)) == is_final
}
