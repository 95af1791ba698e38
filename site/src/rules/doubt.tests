import ./fixtures { lot_of, only_cupped, ordering, plain }
import ./order { Order }

fn doubt_with(lots: [Lot], yardstick: Yardstick = plain) -> Doubt {
  var trip = Trip(yardstick)
  for lot in lots { trip.add(lot) }

  doubt_about(trip)
}

expect doubt_with([]) == :settled
expect doubt_with([only_cupped(1)]) == :settled

test "a rival that could at best draw level only counts if it would win the tie" {
  expect doubt_with([lot_of(1, 10, 90), only_cupped(2)]) == :settled
  expect doubt_with([only_cupped(1), lot_of(2, 10, 90)]) == :only_together([only_cupped(1)])
}

test "a rival with nothing left to measure is named if the leader could fall" {
  (worse, better) = (lot_of(2, 10, 81), lot_of(3, 10, 82))
  expect doubt_with([only_cupped(1), worse]) == :only_together([worse])

  // The worse one could pass the leader, but never the better one.
  expect doubt_with([only_cupped(1), worse, better]) == :only_together([better])
}

test "the best rival is named first" {
  dearer = only_cupped(1).priced_at(11)
  expect doubt_with([dearer, only_cupped(2), lot_of(3, 10, 88)])
    == :only_together([only_cupped(2), dearer])
}

test "a rival that's ruled out isn't named, and doesn't keep another from being named" {
  (worse, better) = (lot_of(2, 10, 81), Lot { ..lot_of(3, 10, 82), stock: 1 })
  expect doubt_with([only_cupped(1), worse, better], yardstick: ordering(Order { bags: 2 }))
    == :only_together([worse])
}
