import ./fixtures { april_1, lot_of, ordering, plain }
import ./lot { Readings }
import ./order { Order }

const strict = ordering(Order {
  bags: 100,
  budget: 1000,
  lowest_cup: 85,
  highest_moisture: 10.5,
  last_arrival: april_1,
})

test "exactly at every limit passes, and so does a missing reading" {
  at_the_limits = Lot { ..lot_of(1, 10, 85), stock: 100 }
  lot = each(at_the_limits, Lot { ..at_the_limits, stock: none, readings: Readings {} })
  expect meets_order(strict, lot) and reasons_against(strict, lot) == []
}

test "a step past every limit gives every reason" {
  april_2 = Date { year: 2027, month: 4, day: 2 }
  readings = Readings { cup: 84.99, moisture: 10.6, arrival: april_2 }
  expect reasons_against(strict, Lot { ..lot_of(1, 10.01, none), stock: 99, readings }) == [
    :too_little(99, 100),
    :over_budget(1001_00, 1000),
    :poor_cup(84.99, 85),
    :too_wet(10.6, 10.5),
    :too_late(april_2, april_1),
  ]
}

test "what they have doesn't count until she gives bags" {
  expect meets_order(plain, Lot { ..lot_of(1, 10, 85), stock: 1 })
}
