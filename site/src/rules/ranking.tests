import ./fixtures { lot_of, ordering, plain }
import ./order { Order }
import ./price { Terms }

fn order(lots: [Lot]) -> List<Int> { ranked(plain, lots).map(lot => lot.id) }

expect order([]) == []

test "an unmeasured lot stands at the middle of its range" {
  expect order([lot_of(1, 10, 84.75), lot_of(2, 10, none), lot_of(3, 10, 85.25)]) == [3, 2, 1]
}

test "a tie goes to the lot that was added first, wherever it's listed" {
  expect order([lot_of(7, 12, 86), lot_of(3, 10, 85)]) == [3, 7]
}

test "a tie between lots that cost the same from different stages goes to the one added first" {
  var green = lot_of(1, 5, 85), parchment = Lot { ..lot_of(2, 1, 85), milling_yield: 20 }
  green.asking.terms.unit = :lb
  parchment.asking.terms = Terms { currency: :usd, unit: :lb, stage: :parchment }

  // Milling the parchment costs just as much.
  green.freight = 0.45
  var yardstick = plain
  yardstick.scales.dear_bag = 9
  lots = [green, parchment, Lot { ..green, id: 3 }]
  expect ranked(yardstick, lots).map(lot => lot.id) == [1, 2, 3]
}

test "an absurd lot, which would stretch a relative scale, leaves the others in order" {
  (cheap, tasty) = (lot_of(1, 6, 84), lot_of(2, 12, 86))
  expect order([tasty, cheap]) == [1, 2]
  expect order([tasty, lot_of(3, 90_000, 85), cheap]) == [1, 2, 3]
}

test "the lots that are ruled out stand last, by score" {
  lots = [lot_of(1, 11, 88), lot_of(2, 10, 80), lot_of(3, 11, 90), lot_of(4, 10, 81)]
  expect ranked(ordering(Order { bags: 1, budget: 10 }), lots).map(lot => lot.id) == [4, 2, 3, 1]
}
