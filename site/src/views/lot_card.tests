// The figures for the sample lots were worked out apart from the page, in exact fractions.
import test_tabs { css, open_tab }
import ../helpers {
  agree_at, enter, fill_in_green_lot, open_with, order_2000_bags, remove, ruled_out,
}
import ../rules/fixtures { lot_of }
import ../rules/price { Terms }

with test_tabs

test "the samples stand in order, each with its ceiling in its own terms" {
  tab = open_tab("/")
  expect tab.texts(css(".lot h2")) == ["La Esperanza", "El Mirador", "Los Pinos", "Las Nubes"]
  expect tab.texts(css(".place")) == ["1", "2", "3", "4"]
  expect tab.texts(css(".most b")) == ["Q544.99", "$6.05", "L7,377.08", "Q2,182.50"]
  expect tab.texts(css(".lot .terms")) == [
    "per 100 lb quintal of cherry",
    "per lb of green",
    "per 46 kg quintal of parchment",
    "per 69 kg sack of green",
  ]
  expect tab.texts(css(".asking")) == [
    "Asks Q520 · Q24.99 to spare",
    "Asks $6.25 · $0.20 over",
    "Asks L8,400 · L1,022.92 over",
    "Asks Q5,200 · Q3,017.50 over",
  ]
  expect tab.texts(css(".sure"))
    == ["Sure to win up to Q214.01", "Sure to win up to $4.28", "Sure to win up to L1,546.58"]
}

test "a lot with no rival comes first at any price" {
  expect open_with([lot_of(1, 10, 85)]).texts(css(".most b")) == ["any price"]
}

test "a lot that's too far behind comes first at no price" {
  // Eight points of cupping are worth $16.
  tab = open_with([lot_of(1, 10, 81), lot_of(2, 10, 89)])
  expect tab.texts(css(".most b")) == ["$25.99", "no price"]
  expect tab.count(css(".sure")) == 0
}

test "a ceiling that's above the highest price isn't called any price" {
  // It's worth $60 a kilogram, which is Rp 123,750,000 a carga.
  var prized = lot_of(1, 90_000_000, 90)
  prized.asking.terms = Terms { currency: :idr, unit: :carga_125_kg, stage: :green }
  expect open_with([prized, lot_of(2, 40, 80)]).texts(css(".most"))[0]
    == "Comes first even at Rp 100,000,000"
}

test "the budget caps a ceiling, and the card says when it does" {
  capped = css(".lot:has(.capped) h2")
  tab = open_tab("/")
  order_2000_bags(tab, budget: "9500")
  ceilings = tab.texts(css(".most b"))
  expect ceilings[..2] == ["Q554.92", "L7,377.08"] and ceilings[3] == "$4.75"
  expect tab.texts(capped) == ["La Esperanza", "El Mirador"]
  expect tab.texts(css(".first .capped")) == ["Set by your budget"]

  order_2000_bags(tab, budget: "10000")
  expect tab.texts(css(".most b"))[0] == "Q585.10" and tab.texts(capped) == ["El Mirador"]

  // That doesn't even cover the freight.
  order_2000_bags(tab, budget: "1000")
  expect tab.texts(css(".most b")).all(it => it == "no price") and tab.count(capped) == 4
}

test "lots that are only over budget have ceilings to bargain toward" {
  tab = open_tab("/")
  order_2000_bags(tab, budget: "8000")
  expect tab.texts(css(".most b")) == ["Q443.86", "$3.90", "L7,317.65", "Q4,389.51"]
  agree_at(tab, "El Mirador", "3.90")
  expect tab.is_visible("El Mirador comes first")
}

test "a lot that has too little has no ceiling, and sets none" {
  tab = open_tab("/")
  order_2000_bags(tab)
  enter(tab, "Edit La Esperanza", [("They have", "103")])
  expect tab.texts(css(".lot:last-child :is(h2, .ceiling p)"))
    == ["La Esperanza", "Out at any price", "Asks Q520 per 100 lb quintal of cherry"]
  expect tab.texts(css(".lot h2, .most b"))[..4]
    == ["El Mirador", "$6.55", "Los Pinos", "L7,769.85"]

  others = tab.texts(css(".lot:not(:last-child) .ceiling"))
  remove(tab, "La Esperanza")
  expect tab.texts(css(".ceiling")) == others

  tab.click("Undo")
  enter(tab, "Your order", [("Bags needed", "")])
  expect tab.texts(css(".first :is(h2, .most b)")) == ["La Esperanza", "Q544.99"]
}

test "a lot that no price would bring back says so, and why" {
  tab = open_tab("/")
  enter(tab, "Your order", [("Lowest cupping score", "84")])
  expect tab.texts(css(".lot:has(.reasons) :is(h2, .most, .reasons p)"))
    == ["Las Nubes", "Out at any price", "Cups at 83.00, under your lowest of 84.00."]
  expect not tab.has_text(css("body"), "No ceiling")
}

test "no lot is sure to win while a missing reading could rule it out" {
  tab = open_tab("/")
  enter(tab, "Your order", [("Lowest cupping score", "84"), ("Highest moisture, %", "12")])
  expect ruled_out(tab) == ["Las Nubes"] and tab.count(css(".reasons p")) == 2
  expect tab.texts(css(".first :is(h2, .most b)")) == ["La Esperanza", "Q544.99"]
  expect tab.texts(css(".lot:has(.sure) :is(h2, .sure)"))
    == ["El Mirador", "Sure to win up to $4.28"]
}

test "whole sacks can be over a budget that kilos meet, with no rival or no weight on cost" {
  figures = css(".score, .most b, .reasons h3, .purchase dd")
  tab = open_tab("/")
  fill_in_green_lot(tab, "El Roble", "10", "85")
  tab.type("Per", "kg")
  tab.click("Save")
  order_2000_bags(tab, budget: "9120")
  expect tab.texts(figures) == ["65.3", "$10", "800 kg", "$8,000", "$9,120"]
  order_2000_bags(tab, budget: "9119.99")
  expect tab.texts(figures) == ["65.3", "$9.99", "Ruled out", "800 kg", "$8,000", "$9,120"]

  order_2000_bags(tab, budget: "9120")
  enter(tab, "Edit El Roble", [("Price", "690"), ("Per", "69 kg sack")])
  expect tab.texts(figures) == ["65.3", "$663.40", "Ruled out", "12 sacks", "$8,280", "$9,439.20"]
  while not tab.is_disabled("Cost matters less") { tab.click("Cost matters less") }
  expect tab.texts(css(".most b")) == ["$663.40"]
}
