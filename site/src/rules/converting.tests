import ./costing { Estimates }
import ./fixtures { april_1 }
import ./samples { sample_trip }

test "every cost is converted to the nearest cent, and no grower's price is" {
  var before = sample_trip(april_1)
  before.update(Lot { ..before.lots[0], freight: 2, offer: 500 })
  euros = Exchange { ..Exchange.sample(), home: :eur }
  after = with_exchange(before, euros)
  expect after.yardstick.estimates == Estimates {
    exchange: euros,
    cherry_milling: 0.95,
    parchment_milling: 0.39,
    freight: 1.20,
    bagging: 1.38,
  }

  expect after.yardstick.scales
    == Scales { ..before.yardstick.scales, cheap_bag: 4.30, dear_bag: 7.74 }
  expect after.lots[0] == Lot { ..before.lots[0], freight: 1.72 }
  expect after.lots[1..] == before.lots[1..]
}
