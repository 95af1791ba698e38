// All that a grower is ever shown.
import json { Json }
import ./lot { Lot }
import ./money { Amount }
import ./price { Price }

pub data Slip { farm: Text, grower: Text, coffee: Text, asking: Price, offer: Amount? }

pub Slip is Json

pub fn Slip.of_lot(lot: Lot) -> Slip {
  Slip {
    farm: lot.farm,
    grower: lot.grower,
    coffee: lot.coffee,
    asking: lot.asking,
    offer: lot.offer,
  }
}
