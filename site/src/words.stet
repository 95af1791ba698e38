// How lots, prices, costs and scores are written.
import unicode
import ./rules/costing { Estimates }
import ./rules/lot { Lot }
import ./rules/money { Currency, Money, Trillionths, trillionths_per_cent }
import ./rules/price { Terms, Unit }
import ./rules/scoring { Yardstick }

// A farm may offer several lots. They're told apart by their coffee, or failing that by their ids.
pub fn name(lot: Lot, lots: [Lot]) -> Text {
  same_farm = lots.filter(other => other.id != lot.id and read_alike(other.farm, lot.farm))
  if same_farm.is_empty() { return lot.farm }
  if lot.coffee.is_blank() or same_farm.any(other => read_alike(other.coffee, lot.coffee)) {
    "{unicode.trim(lot.farm)} (lot {lot.id})"
  } else {
    "{unicode.trim(lot.farm)} ({unicode.trim(lot.coffee)})"
  }
}

fn read_alike(a: Str, b: Str) -> Bool { unicode.name_key(a) == unicode.name_key(b) }

pub fn amount(value: Money, currency: Currency) -> Text { total(value.units, currency) }

// A whole amount is written without its cents, as a grower would say it.
pub fn total(in_cents: i128, currency: Currency) -> Text {
  written = cents(in_cents, currency)
  written.strip_suffix(".00") else written
}

pub fn cost(value: Trillionths, currency: Currency) -> Text {
  cents((value + trillionths_per_cent / 2) / trillionths_per_cent, currency)
}

pub fn bag(lot: Lot, estimates: Estimates) -> Text {
  cost(estimates.journey(lot).bag, estimates.exchange.home)
}

fn cents(count: i128, currency: Currency) -> Text {
  "{currency.sign}{with_commas(count / 100)}.{Int(count % 100).zero_pad(2)}"
}

// A landed total can be too much for an Int.
fn with_commas(number: i128) -> Text {
  if Int.of(number) is some(small) { return small.with_commas() }
  "{with_commas(number / 1000)},{Int(number % 1000).zero_pad(3)}"
}

pub fn quantity(count: Int, unit: Unit) -> Text {
  ending = if count == 1 { "" } else { "s" }
  noun: Text = match unit {
    :kg | :lb => unit.label
    :arroba_25_lb | :arroba_12_5_kg => "arroba{ending}"
    :quintal_100_lb | :quintal_46_kg => "quintal{ending}"
    :sack_60_kg | :sack_69_kg | :sack_70_kg => "sack{ending}"
    :carga_125_kg => "carga{ending}"
  }

  "{count.with_commas()} {noun}"
}

pub fn terms(of: Terms) -> Text { "per {of.unit.label} of {of.stage.name}" }

pub fn details(parts: [Text]) -> Text { parts.filter(part => not part.is_blank()).join(" · ") }

pub fn out_of_100(weighted_sum: i128, yardstick: Yardstick) -> F64 {
  F64(weighted_sum) * 100.0 / F64(yardstick.scales.full_marks() * yardstick.weights.total())
}

pub fn score(weighted_sum: i128, yardstick: Yardstick) -> Text {
  written = out_of_100(weighted_sum, yardstick).to_fixed(1)
  if written == "-0.0" { "0.0" } else { written.replace("-", "−") }
}

expect amount(8400, :hnl) == "L8,400"
expect amount(6.05, :usd) == "$6.05"
expect total(44_000_000_000_000_000_007_005_09, :usd) == "$44,000,000,000,000,000,007,005.09"
expect quantity(1, :carga_125_kg) == "1 carga"
expect quantity(1200, :arroba_25_lb) == "1,200 arrobas"
expect cost(5_995_000_000_000, :eur) == "€6.00"
expect cost(5_994_999_999_999, :eur) == "€5.99"
