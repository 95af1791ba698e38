import ./price { Price, Stage, Terms }

const round_numbers = Estimates {
  cherry_yield: 20,
  parchment_yield: 80,
  cherry_milling: 1,
  parchment_milling: 0.50,
  freight: 3,
  roast_loss: 20,
  bag_grams: 400,
  bagging: 1.25,
}

fn at_two_dollars_a_kg(stage: Stage) -> Lot {
  Lot {
    farm: "Test",
    asking: Price { amount: 2, terms: Terms { currency: :usd, unit: :kg, stage } },
  }
}

fn steps_in_cents(lot: Lot) -> List<Int> {
  journey = round_numbers.journey(lot)
  steps = [journey.bought, journey.milled, journey.landed, journey.roasted, journey.bag]
  steps.map(cost => Int(cost / money.billionths_per_cent))
}

test "each stage has its own yield and milling cost" {
  expect steps_in_cents(at_two_dollars_a_kg(:cherry)) == [200, 1100, 1400, 1750, 825]
  expect steps_in_cents(at_two_dollars_a_kg(:parchment)) == [200, 300, 600, 750, 425]
  expect steps_in_cents(at_two_dollars_a_kg(:green)) == [200, 200, 500, 625, 375]
}

test "a lot's own yield and freight take the place of the usual ones" {
  lot = Lot { ..at_two_dollars_a_kg(:cherry), milling_yield: 25, freight: 1 }
  expect steps_in_cents(lot) == [200, 900, 1000, 1250, 625]
}

test "green coffee loses nothing at the mill, whatever yield was noted for it" {
  lot = Lot { ..at_two_dollars_a_kg(:green), milling_yield: 25 }
  expect steps_in_cents(lot) == [200, 200, 500, 625, 375]
}
