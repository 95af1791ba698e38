import ./fixtures { april_1, lot_of, plain }

fn range_in_tenths(lot: Lot) -> List<Int> {
  Outlook.all.map(outlook => Int(plain.score(lot, outlook) * 100 / full_marks))
}

test "each criterion counts by its own weight" {
  readings = Readings { cup: 86, moisture: 12, arrival: april_1.plus_days(5), fit: :poor }

  // 4 × 60 + 2 × 70 + 1 × 50 + 1 × 90 + 2 × 25
  expect range_in_tenths(Lot { ..lot_of(1, 8, none), readings }) == [570, 570, 570]
}

test "whatever is unmeasured widens the score by its weight" {
  uncupped = lot_of(1, 10, none)
  expect range_in_tenths(uncupped) == [500, 700, 900]
  expect range_in_tenths(Lot { ..uncupped, readings: Readings {} }) == [100, 500, 900]
}

test "no lot or yardstick is too extreme to score" (yardstick: Yardstick, lot: Lot) {
  expect yardstick.score(lot, :worst) <= yardstick.score(lot, :best)
}
