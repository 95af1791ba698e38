// A price as a grower quotes it, and what that comes to for a tonne in the roaster's currency.
import ./money { Amount, Currency, Exchange, trillionths_per_cent }

// Masses are in micrograms, in which a pound is a whole number.
pub const kilogram = 1_000_000_000
const pound = 453_592_370

// A quintal and an arroba weigh different amounts in different countries, so each says its weight.
pub table Unit   | label: Str       | micrograms: Int {
  kg             | "kg"             | kilogram
  lb             | "lb"             | pound
  arroba_25_lb   | "25 lb arroba"   | 25 * pound
  arroba_12_5_kg | "12.5 kg arroba" | 25 * kilogram / 2
  quintal_100_lb | "100 lb quintal" | 100 * pound
  quintal_46_kg  | "46 kg quintal"  | 46 * kilogram
  sack_60_kg     | "60 kg sack"     | 60 * kilogram
  sack_69_kg     | "69 kg sack"     | 69 * kilogram
  sack_70_kg     | "70 kg sack"     | 70 * kilogram
  carga_125_kg   | "125 kg carga"   | 125 * kilogram
}

// How far the coffee has been milled when it's weighed and paid for.
pub type Stage = cherry | parchment | green

pub data Terms { currency: Currency, unit: Unit, stage: Stage }
pub data Price { amount: Amount, terms: Terms }

// The limit is above the dearest tonne, and leaves room for the steps to a bag.
pub type PerTonne = i128 where 0 <= it <= 3_000_000_000_000_000_000_000_000_000_000

// In trillionths of the home currency. It's only rounded once, so nothing is lost on the way that
// could depend on the unit or the currency.
pub fn Price.per_tonne(self, exchange: Exchange) -> PerTonne {
  home_rate = i128(exchange.per_dollar(exchange.home).units)
  own_rate = i128(exchange.per_dollar(@terms.currency).units)
  asked = @amount.units * (home_rate * trillionths_per_cent * kilogram)
  thousand_times(asked, own_rate * @terms.unit.micrograms)
}

// This is a long division, since the dearest price would overflow if it were multiplied first.
fn thousand_times(over: i128, under: i128) -> i128 {
  require over >= 0 and under > 0
  claim result == over * 1000 / under

  whole = over / under
  whole * 1000 + (over - whole * under) * 1000 / under
}

// Two prices are the same offer if they ask exactly as many dollars for a gram of the same thing.
pub spec fn is_same_offer(a: Price, b: Price, exchange: Exchange) -> Bool {
  a.terms.stage == b.terms.stage
    and a.amount.units * (exchange.per_dollar(b.terms.currency).units * b.terms.unit.micrograms)
      == b.amount.units * (exchange.per_dollar(a.terms.currency).units * a.terms.unit.micrograms)
}

pub proof fn same_offer_same_per_tonne(a: Price, b: Price, exchange: Exchange) {
  require is_same_offer(a, b, exchange)
  claim a.per_tonne(exchange) == b.per_tonne(exchange)

  equal_fractions_round_alike(
    a.amount.units,
    exchange.per_dollar(a.terms.currency).units * a.terms.unit.micrograms,
    b.amount.units,
    exchange.per_dollar(b.terms.currency).units * b.terms.unit.micrograms,
    exchange.per_dollar(exchange.home).units * trillionths_per_cent * kilogram * 1000,
  )
}

pub proof fn equal_fractions_round_alike(a: Int, under_a: Int, b: Int, under_b: Int, scale: Int) {
  require a >= 0 and b >= 0 and under_a > 0 and under_b > 0 and scale >= 0
  require a * under_b == b * under_a
  claim a * scale / under_a == b * scale / under_b

  quotient = a * scale / under_a

  // These are the bounds that define the quotient, multiplied by under_b.
  prove quotient * under_a * under_b <= a * scale * under_b < (quotient + 1) * under_a * under_b

  // Dividing through by under_a shows that the second fraction has the same quotient.
  prove quotient * under_b <= b * scale < (quotient + 1) * under_b
}

pub proof fn more_is_more_per_tonne(low: Price, high: Price, exchange: Exchange) {
  require low.terms == high.terms and low.amount <= high.amount
  claim low.per_tonne(exchange) <= high.per_tonne(exchange)

  scale = exchange.per_dollar(exchange.home).units * trillionths_per_cent * kilogram
  under = exchange.per_dollar(low.terms.currency).units * low.terms.unit.micrograms
  prove low.amount.units * scale * 1000 / under <= high.amount.units * scale * 1000 / under
}
