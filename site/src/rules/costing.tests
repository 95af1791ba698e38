import ./price { Price, Stage, Terms, Unit }

const round_numbers = Estimates {
  cherry_yield: 20,
  parchment_yield: 80,
  cherry_milling: 1,
  parchment_milling: 0.50,
  freight: 3,
  roast_loss: 20,
  bag_grams: 400,
  bagging: 1.25,
}

fn at_two_dollars_a_kg(stage: Stage) -> Lot {
  Lot {
    farm: "Test",
    asking: Price { amount: 2, terms: Terms { currency: :usd, unit: :kg, stage } },
  }
}

fn steps_in_cents(lot: Lot) -> List<Int> {
  journey = round_numbers.journey(lot)
  steps = [journey.bought, journey.milled, journey.landed, journey.roasted, journey.bag]
  steps.map(cost => Int(cost / money.trillionths_per_cent))
}

test "each stage has its own yield and milling cost" {
  expect steps_in_cents(at_two_dollars_a_kg(:cherry)) == [200, 1100, 1400, 1750, 825]
  expect steps_in_cents(at_two_dollars_a_kg(:parchment)) == [200, 300, 600, 750, 425]
  expect steps_in_cents(at_two_dollars_a_kg(:green)) == [200, 200, 500, 625, 375]
}

test "a lot's own yield and freight take the place of the usual ones" {
  lot = Lot { ..at_two_dollars_a_kg(:cherry), milling_yield: 25, freight: 1 }
  expect steps_in_cents(lot) == [200, 900, 1000, 1250, 625]
}

test "green coffee loses nothing at the mill, whatever yield was noted for it" {
  lot = Lot { ..at_two_dollars_a_kg(:green), milling_yield: 25 }
  expect steps_in_cents(lot) == [200, 200, 500, 625, 375]
}

// Goes by the label that she picks, and not by the table's weights.
fn kilograms_in(unit: Unit) -> F64 {
  count = unit.label.cut(' ').0.to_float() else 1.0
  if unit.label.contains("lb") { count * 0.45359237 } else { count }
}

// Works backward from the bag to how much she has to buy, where the code works forward.
fn cents_for_a_bag(estimates: Estimates, lot: Lot) -> F64 {
  (terms, exchange) = (lot.asking.terms, estimates.exchange)
  green_kg = F64(estimates.bag_grams) / F64(1000 - estimates.roast_loss.units)
  (tenths_left, milling) = match terms.stage {
    :cherry =>
      ((lot.milling_yield else estimates.cherry_yield).units, estimates.cherry_milling.units)
    :parchment =>
      ((lot.milling_yield else estimates.parchment_yield).units, estimates.parchment_milling.units)
    :green => (1000, 0)
  }

  units_bought = green_kg * 1000.0 / F64(tenths_left) / kilograms_in(terms.unit)
  rate =
    F64(exchange.per_dollar(exchange.home).units) / F64(exchange.per_dollar(terms.currency).units)
  units_bought * F64(lot.asking.amount.units) * rate
    + green_kg * F64(milling + (lot.freight else estimates.freight).units)
    + F64(estimates.bagging.units)
}

test "a bag costs what a plain model says" (estimates: Estimates, lot: Lot) {
  cents = F64(estimates.journey(lot).bag) / 1e10
  expected = cents_for_a_bag(estimates, lot)

  // The code rounds to trillionths, and the model to a float's digits.
  expect (cents - expected).abs() <= 0.0001 + expected * 1e-12
}
