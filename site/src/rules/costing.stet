// Carries a lot's price through milling, freight and roasting to the cost of one bag.
import ./lot { Lot, Percent, Yield }
import ./money { Amount, Cost, Exchange, Trillionths, trillionths }
import ./price

pub type RoastLoss = Percent where 0 <= it <= 50, "Enter a loss from 0 to 50%."
pub type BagGrams = Int where 50 <= it <= 5000, "Enter a weight from 50 to 5,000 g."

// The roaster's own estimates. A yield is the share of the weight that's left as green coffee.
// Milling and freight are for a kilogram of green coffee, and `bagging` is for roasting and packing
// one bag.
pub data Estimates {
  exchange: Exchange = Exchange.sample(),
  cherry_yield: Yield = 17,
  parchment_yield: Yield = 78,
  cherry_milling: Cost = 1.10,
  parchment_milling: Cost = 0.45,
  freight: Cost = 1.40,
  roast_loss: RoastLoss = 15,
  bag_grams: BagGrams = 340,
  bagging: Cost = 1.60,
}

// What a kilogram has cost by each step, and then a bag, in trillionths of the home currency.
pub data Journey {
  bought: Trillionths,
  milled: Trillionths,
  landed: Trillionths,
  roasted: Trillionths,
  bag: Trillionths,
}

pub const tenths_in_a_whole = 1000
pub const grams_in_a_kg = 1000
const kgs_in_a_tonne = 1000

pub fn Estimates.yield_of(self, lot: Lot) -> Yield {
  match lot.asking.terms.stage {
    :cherry => lot.milling_yield else @cherry_yield
    :parchment => lot.milling_yield else @parchment_yield
    :green => 100
  }
}

pub fn Estimates.milling_of(self, lot: Lot) -> Cost {
  match lot.asking.terms.stage {
    :cherry => @cherry_milling
    :parchment => @parchment_milling
    :green => 0
  }
}

pub fn Estimates.journey(self, lot: Lot) -> Journey {
  // No step ever makes the coffee cheaper.
  claim result.bought <= result.milled <= result.landed <= result.roasted

  // A tonne yields a kilogram for each tenth of a percent. Nothing is rounded for the stage alone,
  // so lots that land at the same cost get the same bag.
  tonne = lot.asking.per_tonne(@exchange)
  bought = tonne / kgs_in_a_tonne
  milled = tonne / @yield_of(lot).units + trillionths(@milling_of(lot))
  landed = milled + trillionths(lot.freight else @freight)

  // Milling makes a kilogram at most twenty times as dear.
  prove landed <= 70_000_000_000_000_000_000_000_000_000
  roasted = landed * tenths_in_a_whole / (tenths_in_a_whole - @roast_loss.units)

  // Roasting at most doubles that, so even the largest bag fits.
  prove roasted <= 140_000_000_000_000_000_000_000_000_000
  bag = roasted * @bag_grams / grams_in_a_kg + trillionths(@bagging)
  Journey { bought, milled, landed, roasted, bag }
}

pub proof fn more_is_more_per_bag(estimates: Estimates, lot: Lot, low: Amount, high: Amount) {
  require low <= high
  claim estimates.journey(lot.priced_at(low)).bag <= estimates.journey(lot.priced_at(high)).bag

  price.more_is_more_per_tonne(
    lot.priced_at(low).asking,
    lot.priced_at(high).asking,
    estimates.exchange,
  )
}
