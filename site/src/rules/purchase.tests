import big { Integer }
import ./fixtures { lot_of, plain }
import ./money { Exchange, ExchangeRate, max_amount }
import ./price { Terms }

test "an exact fit takes no extra unit, and one more bag does" {
  var lot = lot_of(1, 600, 85)
  lot.asking.terms.unit = :sack_60_kg
  expect purchase_of(plain.estimates, lot, 120)
    == Purchase { quantity: 2, payment: 1200, landed: 1200_00 }
  expect purchase_of(plain.estimates, lot, 121)
    == Purchase { quantity: 3, payment: 1800, landed: 1800_00 }
}

test "a lot's own yield and freight count, on all the green that she gets" {
  var lot = Lot { ..lot_of(1, 100, 85), milling_yield: 80, freight: 2 }
  lot.asking.terms = Terms { currency: :usd, unit: :carga_125_kg, stage: :parchment }

  // One bag takes a whole carga, whose 100 kg of green each cost $2.45 to mill and ship.
  expect purchase_of(Estimates {}, lot, 1) == Purchase { quantity: 1, payment: 100, landed: 345_00 }
}

test "the landed total is rounded up, and only once" {
  var lot = Lot { ..lot_of(1, 0.01, 85), freight: 0.01 }
  lot.asking.terms = Terms { currency: :gtq, unit: :lb, stage: :green }

  // That's 0.13 of a cent for the pound, and 0.45 for its freight.
  expect purchase_of(Estimates {}, lot, 1).landed == 1
}

test "the largest order of the dearest lot is exact" {
  rates: List<ExchangeRate> = [
    ExchangeRate { currency: :idr, per_dollar: 100_000 },
    ExchangeRate { currency: :gbp, per_dollar: 0.01 },
  ]

  estimates = Estimates {
    exchange: Exchange { home: :idr, rates },
    cherry_yield: 5,
    cherry_milling: 1_000_000,
    freight: 1_000_000,
    roast_loss: 50,
    bag_grams: 5000,
  }

  var lot = lot_of(1, max_amount, none)
  lot.asking.terms = Terms { currency: :gbp, unit: :lb, stage: :cherry }
  bought = purchase_of(estimates, lot, 1_000_000)
  expect bought.quantity == 440_924_525 and bought.landed == 44_092_452_502_000_000_002_858_743
}

fn product(factors: [Int]) -> Integer {
  var all = Integer.from_int(1)
  for factor in factors { all = all.mul_int(factor) }

  all
}

test "an order lands at what one big fraction says" (estimates: Estimates, lot: Lot, bags: Count) {
  bought = purchase_of(estimates, lot, bags)
  (terms, exchange) = (lot.asking.terms, estimates.exchange)
  (tenths_left, milling) = match terms.stage {
    :cherry =>
      ((lot.milling_yield else estimates.cherry_yield).units, estimates.cherry_milling.units)
    :parchment =>
      ((lot.milling_yield else estimates.parchment_yield).units, estimates.parchment_milling.units)
    :green => (1000, 0)
  }

  (hers, theirs) =
    (exchange.per_dollar(exchange.home).units, exchange.per_dollar(terms.currency).units)
  per_kg = milling + (lot.freight else estimates.freight).units
  for_coffee = product([bought.quantity, lot.asking.amount.units, hers, 1_000_000_000, 1000])
  for_handling = product([bought.quantity, terms.unit.micrograms, tenths_left, per_kg, theirs])
  expect for_coffee.add(for_handling).div_rounded(product([theirs, 1_000_000_000, 1000]), :ceiling)
    == Integer.from_i128(bought.landed)
}
