fn green(amount: Amount, currency: Currency, unit: Unit) -> Price {
  Price { amount, terms: Terms { currency, unit, stage: :green } }
}

test "ten dollars a kilogram is the same in every metric unit" {
  prices = [
    green(10, :usd, :kg),
    green(125, :usd, :arroba_12_5_kg),
    green(11_960, :hnl, :quintal_46_kg),
    green(3300, :brl, :sack_60_kg),
    green(5313, :gtq, :sack_69_kg),
    green(700, :usd, :sack_70_kg),
    green(5_000_000, :cop, :carga_125_kg),
  ]
  for price in prices {
    expect price.per_tonne(Exchange.sample()) == 10_000_000_000_000_000
  }
}

test "a dollar a pound is $2,204.622621848775 a tonne in every unit of pounds" {
  prices = [green(1, :usd, :lb), green(650, :hnl, :arroba_25_lb), green(770, :gtq, :quintal_100_lb)]
  for price in prices {
    expect price.per_tonne(Exchange.sample()) == 2_204_622_621_848_775
  }
}

test "a price is carried through the dollar into the home currency" {
  in_euros = Exchange { ..Exchange.sample(), home: :eur }
  expect green(77, :gtq, :kg).per_tonne(in_euros) == 8_600_000_000_000_000
}
