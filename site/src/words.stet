// How lots, prices, costs and scores are written.
import unicode
import ./rules/costing { Estimates }
import ./rules/lot { Lot }
import ./rules/money { Billionths, Currency, Money, billionths_per_cent }
import ./rules/price { Terms }
import ./rules/scales { full_marks }
import ./rules/scoring { Weights }

// A farm may offer several lots. They're told apart by their coffee, or failing that by their ids.
pub fn name(lot: Lot, lots: [Lot]) -> Text {
  same_farm = lots.filter(other => other.id != lot.id and read_alike(other.farm, lot.farm))
  if same_farm.is_empty() { return lot.farm }
  if lot.coffee.is_blank() or same_farm.any(other => read_alike(other.coffee, lot.coffee)) {
    "{unicode.trim(lot.farm)} (lot {lot.id})"
  } else {
    "{unicode.trim(lot.farm)} ({unicode.trim(lot.coffee)})"
  }
}

fn read_alike(a: Str, b: Str) -> Bool { unicode.name_key(a) == unicode.name_key(b) }

// A whole amount is written without its cents, as a grower would say it.
pub fn amount(value: Money, currency: Currency) -> Text {
  written = cents(value.units, currency)
  written.strip_suffix(".00") else written
}

pub fn cost(value: Billionths, currency: Currency) -> Text {
  cents((value + billionths_per_cent / 2) / billionths_per_cent, currency)
}

pub fn bag(lot: Lot, estimates: Estimates) -> Text {
  cost(estimates.journey(lot).bag, estimates.exchange.home)
}

fn cents(count: i128, currency: Currency) -> Text {
  "{currency.sign}{Int(count / 100).with_commas()}.{Int(count % 100).zero_pad(2)}"
}

pub fn terms(of: Terms) -> Text { "per {of.unit.label} of {of.stage.name}" }

pub fn details(parts: [Text]) -> Text { parts.filter(part => not part.is_blank()).join(" · ") }

pub fn out_of_100(weighted_sum: i128, weights: Weights) -> F64 {
  F64(weighted_sum) * 100.0 / F64(weights.total() * full_marks)
}

pub fn score(weighted_sum: i128, weights: Weights) -> Text {
  written = out_of_100(weighted_sum, weights).to_fixed(1)
  if written == "-0.0" { "0.0" } else { written.replace("-", "−") }
}

expect amount(8400, :hnl) == "L8,400"
expect amount(6.05, :usd) == "$6.05"
expect cost(5_995_000_000, :eur) == "€6.00"
expect cost(5_994_999_999, :eur) == "€5.99"
expect score(-3 * full_marks, Weights {}) == "−25.0"
expect score(-1, Weights {}) == "0.0"
