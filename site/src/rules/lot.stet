// A lot of coffee that the roaster has been offered, and what she has measured of it.
import time { Date }
import unicode
import ./money { Amount, Cost }
import ./price { Price }

pub type Percent = Decimal(1)

// These are a cupper's points, and not those of a lot's score.
pub type CupPoints = Decimal(2)

pub const min_cup: CupPoints = 60
pub const max_cup: CupPoints = 100
pub const max_moisture: Percent = 70

pub type Cup = CupPoints where min_cup <= it <= max_cup, "Enter a cupping score from 60 to 100."
pub type Moisture = Percent where 0 <= it <= max_moisture, "Enter a moisture from 0 to 70%."
pub type Yield = Percent where 5 <= it <= 100, "Enter a yield from 5 to 100%."
pub type Count = Int where 1 <= it <= 1_000_000, "Enter a whole number from 1 to 1,000,000."

// How well a lot suits her blend.
pub table Fit | label: Str {
  clashing    | "Clashing"
  poor        | "Poor"
  fair        | "Fair"
  good        | "Good"
  ideal       | "Ideal"
}

// Each is none until it has been measured.
pub data Readings {
  cup: Cup? = none,
  moisture: Moisture? = none,
  arrival: Date? = none,
  fit: Fit? = none,
}

pub type FarmName = Text where not unicode.trim(it).is_empty(), "Enter the farm's name."

// The two estimates take the place of her usual ones for this lot. Her offers are in the same
// terms as the asking price, and the grower's stock is counted in its unit. None means enough.
pub data Lot {
  key id: Int = 0,
  farm: FarmName,
  grower: Text = "",
  coffee: Text = "",
  asking: Price,
  stock: Count? = none,
  readings: Readings = Readings {},
  milling_yield: Yield? = none,
  freight: Cost? = none,
  offer: Amount? = none,
  earlier_offer: Amount? = none,
  is_sample: Bool = false,
}

// The same lot, if its grower asked `amount` for it.
pub fn Lot.priced_at(self, amount: Amount) -> Lot {
  Lot { ..self, asking: Price { amount, terms: @asking.terms } }
}
