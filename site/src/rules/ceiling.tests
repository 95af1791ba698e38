import ./fixtures { lot_of, ordering, plain }
import ./order { Order }
import ./price { Price, Terms }
import ./scoring { Weights }

fn ceilings(
  lots: [Lot],
  outlook: Outlook = :middle,
  yardstick: Yardstick = plain,
) -> List<Ceiling> {
  lots.map(lot => ceiling_of(yardstick, lots, lot, outlook))
}

// A point of cupping is worth two dollars. The first lot wins a tie, so the others must be a cent
// under.
test "the leader is held by the runner-up, and the rest by the leader" {
  lots = [lot_of(1, 10, 88), lot_of(2, 10, 86), lot_of(3, 10, 84)]
  expect ceilings(lots) == [:up_to(14), :up_to(5.99), :up_to(1.99)]
}

test "a ceiling is in the lot's own currency, unit and stage" {
  asking = Price {
    amount: 1_000_000,
    terms: Terms { currency: :cop, unit: :carga_125_kg, stage: :parchment },
  }

  parchment = Lot { ..lot_of(1, 1, 85), asking, milling_yield: 80 }

  // $10.45 less 45 cents for milling is $10 a kilogram, and a carga gives 100 kg of green coffee.
  expect ceilings([parchment, lot_of(2, 10.45, 85)])[0] == :up_to(4_000_000)
}

test "a lot that would lose even as a gift has no price" {
  expect ceilings([lot_of(1, 10, 90), lot_of(2, 10, 80)]) == [:up_to(30), :no_price]
}

test "a lot with no rival wins at any price" {
  expect ceilings([lot_of(1, 10, 85)]) == [:any_price]
}

test "no price changes the order when cost has no weight" {
  yardstick = Yardstick { ..plain, weights: Weights { cost: 0 } }
  expect ceilings([lot_of(1, 10, 86), lot_of(2, 10, 85)], yardstick: yardstick)
    == [:any_price, :no_price]
}

test "the sure ceiling assumes the worst of the lot and the best of its rivals" {
  lots = [lot_of(1, 20, none), lot_of(2, 20, 84)]
  expect ceilings(lots) == [:up_to(22), :up_to(17.99)]
  expect ceilings(lots, outlook: :worst) == [:up_to(12), :up_to(7.99)]
}

test "a budget that even the highest price is within still isn't called any price" {
  lots = [lot_of(1, 10, 85)]
  expect ceilings(lots, yardstick: ordering(Order { bags: 1, budget: max_amount }))
    == [:off_the_scale]
}

test "a rival that's ruled out is no rival" {
  lots = [lot_of(1, 10, 85), lot_of(2, 1, 83)]
  expect ceilings(lots, yardstick: ordering(Order { lowest_cup: 84 })) == [:any_price, :ruled_out]
}

test "a sure ceiling only allows for the moisture that a rival could have within her limit" {
  // A tenth of full marks for moisture is worth 50 cents, and the first lot gets none.
  var dry = lot_of(1, 10, 85), untested = lot_of(2, 10, 85)
  dry.readings.moisture = 8
  untested.readings.moisture = none
  limits: List<lot.Moisture> = [12, 9.5, 8.5]
  sure = limits.map(it => ceilings([dry, untested], outlook: :worst, yardstick: ordering(Order {
    highest_moisture: it,
  })))

  expect sure == [[:up_to(5), :no_price], [:up_to(6.25), :no_price], [:up_to(7.50), :no_price]]
}
