import ./costing { Estimates }
import ./fixtures { april_1 }
import ./samples { sample_trip }

test "every cost is converted to the nearest cent, and no grower's price is" {
  var before = sample_trip(april_1)
  before.update(Lot { ..before.lots[0], freight: 2, offer: 500 })
  euros = Exchange { ..Exchange.sample(), home: :eur }
  after = with_exchange(before, euros)
  expect after.yardstick.estimates == Estimates {
    exchange: euros,
    cherry_milling: 0.95,
    parchment_milling: 0.39,
    freight: 1.20,
    bagging: 1.38,
  }

  expect after.yardstick.scales
    == Scales { ..before.yardstick.scales, cheap_bag: 4.30, dear_bag: 7.74 }
  expect after.lots[0] == Lot { ..before.lots[0], freight: 1.72 }
  expect after.lots[1..] == before.lots[1..]
}

fn budget_in(home: Currency, budget: Budget, from: Currency) -> Budget? {
  var before = sample_trip(april_1)
  before.yardstick.estimates.exchange.home = from
  before.yardstick.scales.dear_bag = if from == :idr { 150_000 } else { 9 }
  before.yardstick.order = Order { bags: 2000, budget }
  with_exchange(before, Exchange { ..Exchange.sample(), home }).yardstick.order.budget
}

test "a budget is converted to the nearest cent, unless that's nothing or too much to count" {
  expect budget_in(:eur, 100.25, :usd) == 86.22
  expect budget_in(:idr, 9500, :usd) == 156_750_000
  expect budget_in(:usd, 82.50, :idr) == 0.01
  expect budget_in(:usd, 82.49, :idr) fails Unconvertible {}
  expect budget_in(:idr, 90_000_000_000_000_000, :usd) fails Unconvertible {}
}
