// A tie goes by what two lots really come to, in exact fractions, and not by any rounding.
import ./costing { Estimates }
import ./lot { Lot }
import ./ranking { comes_first }
import ./ruling { meets_order }
import ./scoring { Yardstick }

spec data Fraction { over: Int, under: Int }

// The cents that a kilogram of green costs once it has landed. From there to the bag, every lot
// takes the same steps.
spec fn landed(estimates: Estimates, lot: Lot) -> Fraction {
  (terms, exchange) = (lot.asking.terms, estimates.exchange)
  paid = lot.asking.amount.units * (exchange.per_dollar(exchange.home).units * 1_000_000_000_000)
  under = exchange.per_dollar(terms.currency).units * terms.unit.micrograms
    * estimates.yield_of(lot).units
  handling = estimates.milling_of(lot).units + (lot.freight else estimates.freight).units
  Fraction { over: paid + handling * under, under }
}

spec fn cost_the_same(estimates: Estimates, a: Lot, b: Lot) -> Bool {
  (of_a, of_b) = (landed(estimates, a), landed(estimates, b))
  of_a.over * of_b.under == of_b.over * of_a.under
}

// Twice the steps that a reading has climbed of a scale of `span`, or half of it with no reading.
spec fn half_steps(distance: Int?, span: Int) -> Int {
  if distance is some(steps) { 2 * min(max(steps, 0), span) } else { span }
}

// The weighted marks for all but cost, over a denominator that's the same for every lot.
spec fn marks(yardstick: Yardstick, lot: Lot) -> Int {
  (scales, weights, readings) = (yardstick.scales, yardstick.weights, lot.readings)
  (cups, days) = (scales.great_cup.units - scales.poor_cup.units, scales.days_late)
  taste = half_steps(readings.cup.map(it => it.units - scales.poor_cup.units), cups)
  moisture = half_steps(readings.moisture.map(it => min(it.units - 80, 130 - it.units)), 20)
  arrival = half_steps(
    readings.arrival.map(it => scales.needed_by.day_number() + days - it.day_number()),
    days,
  )
  fit = half_steps(readings.fit.map(it => Int(it)), 4)

  weights.taste * taste * (20 * days)
    + weights.moisture * moisture * (cups * days)
    + weights.arrival * arrival * (20 * cups)
    + weights.fit * fit * (5 * cups * days)
}

// Of two lots whose bags cost the same, the later only wins if its marks really come to more.
pub proof fn an_exact_tie_goes_to_the_first(yardstick: Yardstick, first: Lot, later: Lot) {
  require first.id < later.id and meets_order(yardstick, first) and meets_order(yardstick, later)
  require cost_the_same(yardstick.estimates, first, later)

  spec is_better = marks(yardstick, later) > marks(yardstick, first)
  claim comes_first(yardstick, [first, later], later, :middle) == is_better
  claim comes_first(yardstick, [first, later], first, :middle) == not is_better
}
