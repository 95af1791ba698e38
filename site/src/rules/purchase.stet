// How much of a lot it takes to fill the roaster's bags, and what that comes to.
import ./costing { Estimates, grams_in_a_kg, tenths_in_a_whole }
import ./lot { Count, Lot }
import ./money { Amount, Money }
import ./price { kilogram }

// The limit is above the pounds of cherry that the largest order can take.
pub type Quantity = Int where 1 <= it <= 500_000_000

// The quantity and the payment are in the grower's terms. The landed total is in cents of her own
// currency, and can be too much for a Money.
pub data Purchase { quantity: Quantity, payment: Money, landed: i128 }

// Green coffee is weighed in nanograms, in which any unit's yield is a whole number.
const nanograms_in_a_kg = kilogram * tenths_in_a_whole
const nanograms_in_a_gram = nanograms_in_a_kg / grams_in_a_kg

pub fn purchase_of(estimates: Estimates, lot: Lot, bags: Count) -> Purchase {
  claim never panics
  claim result.quantity == quantity_for(estimates, lot, bags)
  claim result.payment.units == lot.asking.amount.units * result.quantity

  quantity = quantity_for(estimates, lot, bags)
  landed = landed_total(estimates, lot, quantity)
  Purchase { quantity, payment: lot.asking.amount * quantity, landed }
}

fn green_in_a_unit(estimates: Estimates, lot: Lot) -> i128 {
  i128(lot.asking.terms.unit.micrograms) * estimates.yield_of(lot).units
}

// The weight that's left after the mill and the roaster, against the weight of her bags.
spec fn fills(estimates: Estimates, lot: Lot, quantity: Int, bags: Int) -> Bool {
  quantity * (
    lot.asking.terms.unit.micrograms * estimates.yield_of(lot).units
      * (1000 - estimates.roast_loss.units)
  ) >= bags * estimates.bag_grams * 1_000_000 * 1000 * 1000
}

pub fn quantity_for(estimates: Estimates, lot: Lot, bags: Count) -> Quantity {
  claim never panics

  // She's never left short, and never buys a unit that she could do without.
  claim fills(estimates, lot, result, bags) and not fills(estimates, lot, result - 1, bags)

  needed = i128(bags) * estimates.bag_grams * nanograms_in_a_gram * tenths_in_a_whole
  roasted = green_in_a_unit(estimates, lot) * (tenths_in_a_whole - estimates.roast_loss.units)
  Int(divided_up(needed, roasted))
}

fn landed_total(estimates: Estimates, lot: Lot, quantity: Quantity) -> i128 {
  home_rate = i128(estimates.exchange.per_dollar(estimates.exchange.home).units)
  own_rate = i128(estimates.exchange.per_dollar(lot.asking.terms.currency).units)
  paid = i128(lot.asking.amount.units) * quantity * home_rate
  sum_rounded_up(paid, own_rate, handling(estimates, lot, quantity), nanograms_in_a_kg)
}

// Milling and freight, as cents a kilogram times nanograms of green.
fn handling(estimates: Estimates, lot: Lot, quantity: Quantity) -> i128 {
  per_kg = estimates.milling_of(lot) + (lot.freight else estimates.freight)
  green_in_a_unit(estimates, lot) * quantity * per_kg.units
}

// Adds two fractions, and rounds once. Their whole parts are added separately, since the largest
// orders would overflow over a common denominator.
fn sum_rounded_up(a: i128, under_a: i128, b: i128, under_b: i128) -> i128 {
  require a >= 0 and b >= 0 and under_a > 0 and under_b > 0
  claim (result - 1) * (under_a * under_b)
    < a * under_b + b * under_a
    <= result * (under_a * under_b)

  a / under_a
    + b / under_b
    + divided_up(a % under_a * under_b + b % under_b * under_a, under_a * under_b)
}

fn divided_up(over: i128, under: i128) -> i128 { (over + under - 1) / under }

pub proof fn more_lands_at_more(
  estimates: Estimates,
  lot: Lot,
  bags: Count,
  low: Amount,
  high: Amount,
) {
  require low <= high
  claim purchase_of(estimates, lot.priced_at(low), bags).landed
    <= purchase_of(estimates, lot.priced_at(high), bags).landed

  quantity = quantity_for(estimates, lot, bags)
  home_rate = estimates.exchange.per_dollar(estimates.exchange.home).units
  own_rate = estimates.exchange.per_dollar(lot.asking.terms.currency).units
  more_rounds_to_more(
    low.units * quantity * home_rate,
    high.units * quantity * home_rate,
    own_rate,
    handling(estimates, lot, quantity),
    nanograms_in_a_kg,
  )
}

proof fn more_rounds_to_more(low: i128, high: i128, under: i128, b: i128, under_b: i128) {
  require 0 <= low <= high and b >= 0 and under > 0 and under_b > 0
  claim sum_rounded_up(low, under, b, under_b) <= sum_rounded_up(high, under, b, under_b)
}
