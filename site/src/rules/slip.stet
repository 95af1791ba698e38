// A slip is all that a grower is ever shown. This decides what goes on it.
import json { Json }
import ./ceiling { ceiling_of, is_her_ceiling }
import ./costing { Estimates }
import ./lot { Count, Lot }
import ./money { Amount }
import ./price { Price }
import ./purchase { Quantity, quantity_for }
import ./scoring { Yardstick }

pub data Slip {
  farm: Text,
  grower: Text,
  coffee: Text,
  asking: Price,
  offer: Amount?,
  earlier_offer: Amount? = none,
  quantity: Quantity? = none,
}

pub Slip is Json

// Her ceiling is a secret, unless it's the grower's own price, which tells them nothing new.
pub spec fn is_a_secret(yardstick: Yardstick, lots: [Lot], lot: Lot, offer: Amount?) -> Bool {
  offer is some(amount)
    and amount != lot.asking.amount
    and is_her_ceiling(yardstick, lots, lot, amount)
}

pub fn gives_ceiling_away(yardstick: Yardstick, lots: [Lot], lot: Lot, offer: Amount?) -> Bool {
  claim result == is_a_secret(yardstick, lots, lot, offer)

  amount = offer else return false
  amount != lot.asking.amount and ceiling_of(yardstick, lots, lot, :middle) == :up_to(amount)
}

// `Trip.show` holds back a slip whose offer is a secret. That offer becomes the earlier one when
// she changes it, so this leaves it off.
pub fn slip_for(yardstick: Yardstick, lots: [Lot], lot: Lot) -> Slip {
  claim result.farm == lot.farm and result.asking == lot.asking and result.offer == lot.offer
  claim result.earlier_offer
    == if is_a_secret(yardstick, lots, lot, lot.earlier_offer) { none } else { lot.earlier_offer }
  claim result.quantity == quantity_to_show(yardstick.estimates, lot, yardstick.order.bags)

  is_left_off = gives_ceiling_away(yardstick, lots, lot, lot.earlier_offer)
  Slip {
    farm: lot.farm,
    grower: lot.grower,
    coffee: lot.coffee,
    asking: lot.asking,
    offer: lot.offer,
    earlier_offer: if is_left_off { none } else { lot.earlier_offer },
    quantity: quantity_to_show(yardstick.estimates, lot, yardstick.order.bags),
  }
}

// What she'd buy, or all that they have if that's less.
fn quantity_to_show(estimates: Estimates, lot: Lot, bags: Count?) -> Quantity? {
  claim (result is none) == (lot.offer is none or bags is none)

  // A grower who has too little isn't shown how much more she needs.
  claim if result is some(shown) and lot.stock is some(stock) { shown <= stock }
  claim if result is some(shown) and bags is some(count) {
    shown == quantity_for(estimates, lot, count)
      or (shown == lot.stock and shown < quantity_for(estimates, lot, count))
  }

  if lot.offer is none { return none }
  needed = quantity_for(estimates, lot, try bags)
  if lot.stock is some(stock) and stock < needed { stock } else { needed }
}

// Take two trips that have nothing in common but what one grower has said and been offered, and,
// with an offer, what sets its quantity. The grower gets the same slip from both. So it can't tell
// them of a rival, a weight, a ceiling, a cost, a rate, a reading, her budget or her limits. The
// most that the rest of a trip can do is leave off an earlier offer, by making it her ceiling.
pub proof fn a_slip_reveals_nothing_else(
  one: Yardstick,
  lots: [Lot],
  lot: Lot,
  other: Yardstick,
  other_lots: [Lot],
  twin: Lot,
) {
  require lot.farm == twin.farm and lot.grower == twin.grower and lot.coffee == twin.coffee
  require lot.asking == twin.asking and lot.offer == twin.offer
  require lot.earlier_offer == twin.earlier_offer
  require lot.offer is none or are_bought_alike(one, lot, other, twin)

  spec first = slip_for(one, lots, lot)
  spec second = slip_for(other, other_lots, twin)
  claim first == Slip { ..second, earlier_offer: first.earlier_offer }
  claim if is_a_secret(one, lots, lot, lot.earlier_offer)
      == is_a_secret(other, other_lots, twin, twin.earlier_offer) {
    first == second
  }
}

spec fn are_bought_alike(one: Yardstick, lot: Lot, other: Yardstick, twin: Lot) -> Bool {
  one.order.bags == other.order.bags
    and (one.order.bags is none
      or (lot.stock == twin.stock
        and one.estimates.bag_grams == other.estimates.bag_grams
        and one.estimates.roast_loss == other.estimates.roast_loss
        and one.estimates.yield_of(lot) == other.estimates.yield_of(twin)))
}
