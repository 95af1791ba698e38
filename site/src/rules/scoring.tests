import big { Integer }
import ./fixtures { april_1, lot_of, plain }
import ./lot { Readings }

fn range_in_tenths(lot: Lot) -> List<Int> {
  Outlook.all.map(outlook => Int(plain.score(lot, outlook) * 100 / plain.scales.full_marks()))
}

test "each criterion counts by its own weight" {
  readings = Readings { cup: 86, moisture: 12, arrival: april_1.plus_days(5), fit: :poor }

  // 4 × 60 + 2 × 70 + 1 × 50 + 1 × 90 + 2 × 25
  expect range_in_tenths(Lot { ..lot_of(1, 8, none), readings }) == [570, 570, 570]
}

test "whatever is unmeasured widens the score by its weight" {
  uncupped = lot_of(1, 10, none)
  expect range_in_tenths(uncupped) == [500, 700, 900]
  expect range_in_tenths(Lot { ..uncupped, readings: Readings {} }) == [100, 500, 900]
}

test "no lot or yardstick is too extreme to score" (yardstick: Yardstick, lot: Lot) {
  expect yardstick.score(lot, :worst) <= yardstick.score(lot, :best)
}

// What a lot earns for its cost, as the two halves of an exact fraction of full marks.
fn exact_cost_marks(yardstick: Yardstick, lot: Lot) -> (Integer, Integer) {
  (estimates, scales, terms) = (yardstick.estimates, yardstick.scales, lot.asking.terms)
  paid = Integer.from_int(lot.asking.amount.units)
    .mul_int(estimates.exchange.per_dollar(estimates.exchange.home).units)
    .mul_int(1_000_000_000_000)
  green = Integer.from_int(estimates.exchange.per_dollar(terms.currency).units)
    .mul_int(terms.unit.micrograms)
    .mul_int(estimates.yield_of(lot).units)
  handling = estimates.milling_of(lot) + (lot.freight else estimates.freight)
  coffee = paid.add(green.mul_int(handling.units)).mul_int(estimates.bag_grams)
  roasted = green.mul_int(1000 - estimates.roast_loss.units)
  (
    roasted.mul_int((scales.dear_bag - estimates.bagging).units).sub(coffee),
    roasted.mul_int((scales.dear_bag - scales.cheap_bag).units),
  )
}

// So rounding can't swap two scores that are a millionth apart. Cost has all of the weight here,
// since no other mark is rounded.
test "a score is within half a millionth of a point of exact, even on a scale of one cent" (
  estimates: Estimates,
  lot: Lot,
) {
  var yardstick = Yardstick { ..plain, estimates }
  yardstick.weights = Weights { taste: 0, cost: 1, moisture: 0, arrival: 0, fit: 0 }
  yardstick.scales.dear_bag = each(5.01, 9, 1_000_000)
  (over, under) = exact_cost_marks(yardstick, lot)
  full = Integer.from_int(yardstick.scales.full_marks())
  error = Integer.from_i128(yardstick.score(lot, :middle)).mul(under).sub(over.mul(full))
  expect error.abs().mul_int(200_000_000).compare(under.mul(full)) < 0
}
