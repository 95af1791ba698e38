// The figures for the sample lots were worked out apart from the page, in exact fractions.
import test_tabs { css, open_tab }
import ../pages { open_with }
import ../rules/fixtures { lot_of }
import ../rules/price { Terms }

with test_tabs

test "the samples stand in order, each with its ceiling in its own terms" {
  tab = open_tab("/")
  expect tab.texts(css(".lot h2")) == ["La Esperanza", "El Mirador", "Los Pinos", "Las Nubes"]
  expect tab.texts(css(".place")) == ["1", "2", "3", "4"]
  expect tab.texts(css(".most b")) == ["Q544.99", "$6.05", "L7,377.08", "Q2,182.50"]
  expect tab.texts(css(".lot .terms")) == [
    "per 100 lb quintal of cherry",
    "per lb of green",
    "per 46 kg quintal of parchment",
    "per 69 kg sack of green",
  ]
  expect tab.texts(css(".asking")) == [
    "Asks Q520 · Q24.99 to spare",
    "Asks $6.25 · $0.20 over",
    "Asks L8,400 · L1,022.92 over",
    "Asks Q5,200 · Q3,017.50 over",
  ]
  expect tab.texts(css(".sure"))
    == ["Sure to win up to Q214.01", "Sure to win up to $4.28", "Sure to win up to L1,546.58"]
}

test "a lot with no rival comes first at any price" {
  expect open_with([lot_of(1, 10, 85)]).texts(css(".most b")) == ["any price"]
}

test "a lot that's too far behind comes first at no price" {
  // Eight points of cupping are worth $16.
  tab = open_with([lot_of(1, 10, 81), lot_of(2, 10, 89)])
  expect tab.texts(css(".most b")) == ["$25.99", "no price"]
  expect tab.count(css(".sure")) == 0
}

test "a ceiling that's above the highest price isn't called any price" {
  // It's worth $60 a kilogram, which is Rp 123,750,000 a carga.
  var prized = lot_of(1, 90_000_000, 90)
  prized.asking.terms = Terms { currency: :idr, unit: :carga_125_kg, stage: :green }
  expect open_with([prized, lot_of(2, 40, 80)]).texts(css(".most"))[0]
    == "Comes first even at Rp 100,000,000"
}
