// A tie goes by what two lots really come to, in exact fractions, and not by any rounding.
import ../costing { Estimates }
import ../lot { Lot, Readings }
import ../measurement { Measurement }
import ../money { trillionths_per_cent }
import ../price
import ../ranking { comes_first }
import ../ruling { meets_order }
import ../scales { Scales, fineness }
import ../scoring { Outlook, Yardstick }

spec data Fraction { over: Int, under: Int }

// The cents that a kilogram of green costs once it has landed. From there to the bag, every lot
// takes the same steps.
spec fn landed(estimates: Estimates, lot: Lot) -> Fraction {
  (terms, exchange) = (lot.asking.terms, estimates.exchange)
  paid = lot.asking.amount.units * (exchange.per_dollar(exchange.home).units * 1_000_000_000_000)
  under = exchange.per_dollar(terms.currency).units * terms.unit.micrograms
    * estimates.yield_of(lot).units
  handling = estimates.milling_of(lot).units + (lot.freight else estimates.freight).units
  Fraction { over: paid + handling * under, under }
}

spec fn cost_the_same(estimates: Estimates, a: Lot, b: Lot) -> Bool {
  (of_a, of_b) = (landed(estimates, a), landed(estimates, b))
  of_a.over * of_b.under == of_b.over * of_a.under
}

// How far up its scale a reading is, in half steps. A missing one is half way up.
spec fn half_steps(distance: Int?, span: Int) -> Int {
  if distance is some(steps) { 2 * min(max(steps, 0), span) } else { span }
}

// What a reading earns, if full marks are 40 × her cup span × her days late. The 40 is the half
// steps in the moisture's scale, and the fit's 8 divide it.
spec fn exact_marks(scales: Scales, readings: Readings, measurement: Measurement) -> Int {
  (poor, days) = (scales.poor_cup.units, scales.days_late)
  cups = scales.great_cup.units - poor
  last = scales.needed_by.day_number() + days
  match measurement {
    :cup => half_steps(readings.cup.map(it => it.units - poor), cups) * (20 * days)
    :moisture => half_steps(readings.moisture.map(it => min(it.units - 80, 130 - it.units)), 20)
      * (cups * days)
    :arrival => half_steps(readings.arrival.map(it => last - it.day_number()), days) * (20 * cups)
    :fit => half_steps(readings.fit.map(it => Int(it)), 4) * (5 * cups * days)
  }
}

// The weighted marks for all but cost.
spec fn weighted_exact_marks(yardstick: Yardstick, lot: Lot) -> Int {
  yardstick.weights.taste * exact_marks(yardstick.scales, lot.readings, :cup)
    + yardstick.weights.moisture * exact_marks(yardstick.scales, lot.readings, :moisture)
    + yardstick.weights.arrival * exact_marks(yardstick.scales, lot.readings, :arrival)
    + yardstick.weights.fit * exact_marks(yardstick.scales, lot.readings, :fit)
}

// Of two lots whose bags cost the same, the later only wins if its marks really come to more.
pub proof fn an_exact_tie_goes_to_the_first(yardstick: Yardstick, first: Lot, later: Lot) {
  require first.id < later.id and meets_order(yardstick, first) and meets_order(yardstick, later)
  require cost_the_same(yardstick.estimates, first, later)

  spec is_better = weighted_exact_marks(yardstick, later) > weighted_exact_marks(yardstick, first)
  claim comes_first(yardstick, [first, later], later, :middle) == is_better
  claim comes_first(yardstick, [first, later], first, :middle) == not is_better

  the_same_cost_makes_the_same_bag(yardstick.estimates, first, later)
  only_cost_is_rounded(yardstick, first)
  only_cost_is_rounded(yardstick, later)
  prove (yardstick.score(later, :middle) > yardstick.score(first, :middle)) == is_better
}

proof fn the_same_cost_makes_the_same_bag(estimates: Estimates, a: Lot, b: Lot) {
  require cost_the_same(estimates, a, b)
  claim estimates.journey(a).bag == estimates.journey(b).bag

  spec of_a = landed(estimates, a)
  spec of_b = landed(estimates, b)
  landing_rounds_once(estimates, a)
  landing_rounds_once(estimates, b)
  price.equal_fractions_round_alike(
    of_a.over, of_a.under, of_b.over, of_b.under, trillionths_per_cent,
  )
}

proof fn landing_rounds_once(estimates: Estimates, lot: Lot) {
  spec exact = landed(estimates, lot)
  claim exact.over >= 0 and exact.under > 0
  claim estimates.journey(lot).landed == exact.over * trillionths_per_cent / exact.under

  (terms, exchange) = (lot.asking.terms, estimates.exchange)
  dividing_twice(
    lot.asking.amount.units
      * (exchange.per_dollar(exchange.home).units * trillionths_per_cent * price.kilogram) * 1000,
    exchange.per_dollar(terms.currency).units * terms.unit.micrograms,
    estimates.yield_of(lot).units,
    (estimates.milling_of(lot).units + (lot.freight else estimates.freight).units)
      * trillionths_per_cent,
  )
}

proof fn dividing_twice(over: Int, first: Int, second: Int, added: Int) {
  require over >= 0 and first > 0 and second > 0 and added >= 0
  claim over / first / second + added == (over + added * (first * second)) / (first * second)
}

proof fn only_cost_is_rounded(yardstick: Yardstick, lot: Lot) {
  claim yardstick.marks(lot, :cost) is some(cost)
    and 40 * (yardstick.score(lot, :middle) - cost * yardstick.weights.cost)
      == weighted_exact_marks(yardstick, lot) * fineness

  a_readings_marks_are_exact(yardstick, lot, :cup)
  a_readings_marks_are_exact(yardstick, lot, :moisture)
  a_readings_marks_are_exact(yardstick, lot, :arrival)
  a_readings_marks_are_exact(yardstick, lot, :fit)
}

proof fn a_readings_marks_are_exact(yardstick: Yardstick, lot: Lot, measurement: Measurement) {
  spec weight = yardstick.weights.get(measurement.criterion)
  spec marks =
    yardstick.marks(lot, measurement.criterion) else Outlook.middle.assumed(yardstick.scales)
  claim 40 * (marks * weight)
    == weight * exact_marks(yardstick.scales, lot.readings, measurement) * fineness

  scales = yardstick.scales
  prove scales.full_marks() / scales.cup_span() == scales.days_late * fineness
  prove scales.full_marks() / scales.days_late == scales.cup_span() * fineness
  prove 40 * marks == exact_marks(scales, lot.readings, measurement) * fineness
}
