// Changes the exchange rates. If the roaster's own currency changes too, her costs are converted
// to it, so that $1.40 of freight doesn't become ¥1.40.
import ./lot { Lot }
import ./money { Cost, Currency, Exchange, Money }
import ./scales { Scales }
import ./trip { Trip }

// A cost would be too large, or the ends of her scale would round to the same amount.
pub type Unconvertible {}

pub fn with_exchange(before: Trip, exchange: Exchange) -> Trip {
  from = before.yardstick.estimates.exchange.home
  var after = copy before

  edit estimates = after.yardstick.estimates
  estimates.exchange = exchange
  estimates.cherry_milling = converted(estimates.cherry_milling, from, exchange)
  estimates.parchment_milling = converted(estimates.parchment_milling, from, exchange)
  estimates.freight = converted(estimates.freight, from, exchange)
  estimates.bagging = converted(estimates.bagging, from, exchange)

  cheap_bag = converted(before.yardstick.scales.cheap_bag, from, exchange)
  dear_bag = converted(before.yardstick.scales.dear_bag, from, exchange)
  if cheap_bag >= dear_bag { fail Unconvertible {} }
  after.yardstick.scales = Scales { ..before.yardstick.scales, cheap_bag, dear_bag }

  for lot in before.lots {
    if lot.freight is some(own) {
      after.update(Lot { ..lot, freight: converted(own, from, exchange) })
    }
  }

  after
}

fn converted(cost: Cost, from: Currency, exchange: Exchange) -> Cost {
  claim if from == exchange.home { succeeds and result == cost }

  old_rate = i128(exchange.per_dollar(from).units)
  new_rate = i128(exchange.per_dollar(exchange.home).units)
  cents = (cost.units * new_rate + old_rate / 2) / old_rate
  Cost.of(Money.units(Int(cents))) else fail Unconvertible {}
}
