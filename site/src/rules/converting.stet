// Changes the exchange rates. If the roaster's own currency changes too, her costs and her budget
// are converted to it, so that $1.40 of freight doesn't become ¥1.40.
import ./costing { Estimates }
import ./lot { Lot }
import ./money { Cost, Currency, Exchange, Money }
import ./order { Budget, Order }
import ./scales { Scales }
import ./trip { Trip }

// An amount would be too large, or her budget would round to nothing, or the ends of her scale to
// the same amount.
pub type Unconvertible {}

pub fn with_exchange(before: Trip, exchange: Exchange) -> Trip {
  // Her own freight is all that changes in a lot. Prices and offers are in the grower's currency.
  claim if succeeds {
    result.lots.size == before.lots.size
      and every i, lot in before.lots { lot == Lot { ..result.lots[i], freight: lot.freight } }
  }

  // The new rates are the ones that are used, and her priorities stay as they were.
  claim if succeeds {
    result.yardstick.estimates.exchange == exchange
      and result.yardstick.weights == before.yardstick.weights
  }

  // The amount of her budget is all that changes in her order. It's never dropped.
  claim if succeeds {
    (result.yardstick.order.budget is none) == (before.yardstick.order.budget is none)
      and result.yardstick.order
        == Order { ..before.yardstick.order, budget: result.yardstick.order.budget }
  }

  // New rates alone are never refused, and leave her estimates, scales and order as they were.
  claim if exchange.home == before.yardstick.estimates.exchange.home {
    succeeds
      and result.yardstick.estimates == Estimates { ..before.yardstick.estimates, exchange }
      and result.yardstick.scales == before.yardstick.scales
      and result.yardstick.order == before.yardstick.order
  }

  from = before.yardstick.estimates.exchange.home
  var after = copy before

  edit estimates = after.yardstick.estimates
  estimates.exchange = exchange
  estimates.cherry_milling = converted(estimates.cherry_milling, from, exchange)
  estimates.parchment_milling = converted(estimates.parchment_milling, from, exchange)
  estimates.freight = converted(estimates.freight, from, exchange)
  estimates.bagging = converted(estimates.bagging, from, exchange)

  cheap_bag = converted(before.yardstick.scales.cheap_bag, from, exchange)
  dear_bag = converted(before.yardstick.scales.dear_bag, from, exchange)
  if cheap_bag >= dear_bag { fail Unconvertible {} }
  after.yardstick.scales = Scales { ..before.yardstick.scales, cheap_bag, dear_bag }

  if before.yardstick.order.budget is some(was) {
    budget = Budget.of(exchanged(was, from, exchange)) else fail Unconvertible {}
    after.yardstick.order = Order { ..before.yardstick.order, budget }
  }

  for lot in before.lots {
    if lot.freight is some(own) {
      after.update(Lot { ..lot, freight: converted(own, from, exchange) })
    }
  }

  after
}

// Puts back a lot that was removed while she counted in `from`, and so has missed any change of
// currency since. If its own freight can't be converted, it comes back without it, and this returns
// false.
pub fn put_back(edit to: Trip, lot: Lot, from: Currency) -> Bool {
  spec exchange = old to.yardstick.estimates.exchange
  spec freight = converted_freight(lot, from, exchange)
  claim to.yardstick == old to.yardstick
  claim if (old to).has_removed(lot.id) { to.lots == old to.lots + [Lot { ..lot, freight }] }
  claim if not (old to).has_removed(lot.id) { to.lots == old to.lots }
  claim if from == exchange.home { freight == lot.freight }
  claim result == (lot.freight is none or freight is not none)

  own = converted_freight(lot, from, to.yardstick.estimates.exchange)
  to.restore(Lot { ..lot, freight: own })
  lot.freight is none or own is not none
}

fn converted_freight(lot: Lot, from: Currency, exchange: Exchange) -> Cost? {
  converted(try lot.freight, from, exchange) catch Unconvertible(_) { return none }
}

fn converted(cost: Cost, from: Currency, exchange: Exchange) -> Cost {
  claim if from == exchange.home { succeeds and result == cost }

  Cost.of(exchanged(cost, from, exchange)) else fail Unconvertible {}
}

fn exchanged(amount: Money, from: Currency, exchange: Exchange) -> Money {
  require amount >= 0
  claim if from == exchange.home { succeeds and result == amount }

  old_rate = i128(exchange.per_dollar(from).units)
  new_rate = i128(exchange.per_dollar(exchange.home).units)
  cents = Int.of((amount.units * new_rate + old_rate / 2) / old_rate) else fail Unconvertible {}
  Money.units(cents)
}
