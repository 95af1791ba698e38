// All that a grower is ever shown.
import json { Json }
import ./costing { Estimates }
import ./lot { Count, Lot }
import ./money { Amount }
import ./price { Price }
import ./purchase { Quantity, quantity_for }

pub data Slip {
  farm: Text,
  grower: Text,
  coffee: Text,
  asking: Price,
  offer: Amount?,
  earlier_offer: Amount? = none,
  quantity: Quantity? = none,
}

pub Slip is Json

pub fn Slip.of_lot(lot: Lot, earlier_offer: Amount?, quantity: Quantity?) -> Slip {
  Slip {
    farm: lot.farm,
    grower: lot.grower,
    coffee: lot.coffee,
    asking: lot.asking,
    offer: lot.offer,
    earlier_offer,
    quantity,
  }
}

// What she'd buy, or all that they have if that's less.
pub fn quantity_to_show(estimates: Estimates, lot: Lot, bags: Count?) -> Quantity? {
  claim (result is none) == (lot.offer is none or bags is none)

  // A grower who has too little isn't shown how much more she needs.
  claim if result is some(shown) and lot.stock is some(stock) { shown <= stock }
  claim if result is some(shown) and bags is some(count) {
    shown == quantity_for(estimates, lot, count)
      or (shown == lot.stock and shown < quantity_for(estimates, lot, count))
  }

  if lot.offer is none { return none }
  needed = quantity_for(estimates, lot, try bags)
  if lot.stock is some(stock) and stock < needed { stock } else { needed }
}
