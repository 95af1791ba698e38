// Currencies, and the rates between them.

pub type Money = Decimal(2)

// A carga of parchment costs a few million pesos, so this leaves room to spare.
pub const max_amount: Money = 100_000_000
pub const max_cost: Money = 1_000_000

pub type Amount = Money where 0.01 <= it <= max_amount, "Enter a price from 0.01 to 100,000,000."
pub type Cost = Money where 0 <= it <= max_cost, "Enter a cost from 0 to 1,000,000."

pub type Ratio = Decimal(4)
pub type Rate = Ratio where 0.01 <= it <= 100_000, "Enter a rate from 0.01 to 100,000."

// Costs are worked out in trillionths of the roaster's currency, so that rounding them can't move a
// score by a millionth of a point, even if a cheap and a dear bag are only a cent apart.
pub const trillionths_per_cent = 10_000_000_000

// This is above what the largest amount, rate and bag can come to together.
pub const max_trillionths: i128 = 1_000_000_000_000_000_000_000_000_000_000

pub type Trillionths = i128 where 0 <= it <= max_trillionths

pub fn trillionths(cost: Cost) -> Trillionths { i128(cost.units) * trillionths_per_cent }

// Each sample rate is how much of the currency one US dollar buys.
pub table Currency | code: Str | sign: Str | label: Str             | sample_rate: Rate {
  usd              | "USD"     | "$"       | "US dollars"           | 1
  gtq              | "GTQ"     | "Q"       | "Guatemalan quetzales" | 7.7
  hnl              | "HNL"     | "L"       | "Honduran lempiras"    | 26
  nio              | "NIO"     | "C$"      | "Nicaraguan córdobas"  | 36.6
  crc              | "CRC"     | "₡"       | "Costa Rican colones"  | 505
  mxn              | "MXN"     | "MX$"     | "Mexican pesos"        | 18.5
  cop              | "COP"     | "COP "    | "Colombian pesos"      | 4000
  pen              | "PEN"     | "S/"      | "Peruvian soles"       | 3.6
  brl              | "BRL"     | "R$"      | "Brazilian reais"      | 5.5
  etb              | "ETB"     | "Br "     | "Ethiopian birr"       | 150
  kes              | "KES"     | "KSh "    | "Kenyan shillings"     | 130
  rwf              | "RWF"     | "RWF "    | "Rwandan francs"       | 1450
  idr              | "IDR"     | "Rp "     | "Indonesian rupiah"    | 16_500
  eur              | "EUR"     | "€"       | "Euros"                | 0.86
  gbp              | "GBP"     | "£"       | "Pounds sterling"      | 0.75
  cad              | "CAD"     | "CA$"     | "Canadian dollars"     | 1.38
  aud              | "AUD"     | "A$"      | "Australian dollars"   | 1.52
  jpy              | "JPY"     | "¥"       | "Japanese yen"         | 150
}

// A stored draft of her rates names this type by its file, so don't move or rename it.
pub data ExchangeRate { key currency: Currency, per_dollar: Rate }

// `home` is the currency that the roaster counts her own costs in.
pub data Exchange { home: Currency, rates: List<ExchangeRate> }

pub fn Exchange.sample() -> Exchange {
  foreign = Currency.all.filter(currency => currency != :usd)
  rates = foreign.map(currency => ExchangeRate { currency, per_dollar: currency.sample_rate })
  Exchange { home: :usd, rates }
}

// The dollar has no row of its own, and neither has a currency that's newer than the saved rates.
pub fn Exchange.per_dollar(self, currency: Currency) -> Rate {
  @rates.first_where(rate => rate.currency == currency)?.per_dollar else currency.sample_rate
}
