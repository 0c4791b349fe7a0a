test "a cut takes the piece and the saw's width" {
  expect split(1000, 400, 2.5) == Split { piece: 400, sawn_away: 2.5, remainder: 597.5 }
  expect split(1000, 997, 3) == Split { piece: 997, sawn_away: 3, remainder: 0 }
}

test "a bar with no room for the blade goes whole, and one that's too short doesn't go" {
  expect split(1000, each(997.01, 1000), 3) == Split { piece: 1000, sawn_away: 0, remainder: 0 }
  expect split(1000, 1000.01, 3) is none
}

test "weights agree with a steel table, which has 61.65 kg for a meter of 100 mm round" {
  expect kilograms(bulk(100, 1000)).to_fixed(2) == "61.65"
  expect kilograms(bulk(1000, 12_000)).to_fixed(0) == "73985"
}
