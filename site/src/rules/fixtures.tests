// Lots and a yardstick whose scores can be worked out in one's head.
import time { Date }
import ./costing { Estimates }
import ./lot { Cup, Lot, Readings }
import ./money { Amount }
import ./order { Order }
import ./price { Price, Terms }
import ./scales { Scales }
import ./scoring { Weights, Yardstick }

pub const april_1 = Date { year: 2027, month: 4, day: 1 }

// A bag costs just what a kilogram of green coffee does. With these weights, a point of cupping is
// worth 4 points of score, and a dollar is worth 2.
pub const plain = Yardstick {
  estimates: Estimates { freight: 0, roast_loss: 0, bag_grams: 1000, bagging: 0 },
  scales: Scales { cheap_bag: 5, dear_bag: 15, needed_by: april_1 },
  weights: Weights { taste: 4, cost: 2, moisture: 1, arrival: 1, fit: 2 },
}

pub fn ordering(order: Order) -> Yardstick { Yardstick { ..plain, order } }

// A green lot with full marks for moisture, arrival and fit.
pub fn lot_of(id: Int, dollars_per_kg: Amount, cup: Cup?) -> Lot {
  Lot {
    id,
    farm: "Farm {id}",
    asking: Price {
      amount: dollars_per_kg,
      terms: Terms { currency: :usd, unit: :kg, stage: :green },
    },
    readings: Readings { cup, moisture: 10.5, arrival: april_1, fit: :ideal },
  }
}

// By the plain yardstick this scores 70, in a range from 50 to 90.
pub fn only_cupped(id: Int) -> Lot {
  Lot { ..lot_of(id, 10, none), readings: Readings { cup: 90 } }
}
