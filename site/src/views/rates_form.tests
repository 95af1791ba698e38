import test_tabs { BrowserTab, css, open_tab }
import ../helpers { enter, remove }

with test_tabs

test "a new rate moves only the lots that are priced in that currency" {
  tab = open_tab("/")
  enter(tab, "Rates", [("Honduran lempiras", "30")])
  expect tab.is_visible("Los Pinos comes first")
  expect tab.texts(css(".score")) == ["69.5", "69.1", "67.7", "50.2"]
}

test "counting in yen changes what a bag is said to cost, and not the scores" {
  tab = open_tab("/")
  enter(tab, "Rates", [("Your own currency", "Japanese yen")])
  expect tab.is_visible("¥915.47 a bag, and 1.4 points ahead of El Mirador.")
  expect tab.texts(css(".score")) == ["69.1", "67.7", "65.5", "50.2"]
}

test "nothing is saved if her costs can't be converted" {
  tab = open_tab("/")
  enter(tab, "Estimates", [("A dear bag, USD", "100")])
  enter(tab, "Rates", [("Your own currency", "Indonesian rupiah")])
  expect tab.is_visible("Your costs can't be converted at that rate. Check it, and try again.")
  tab.click("Cancel")
  expect tab.texts(css(".fact:first-child b")).has("$6.10")
}

fn put_back_after_changing_currency(dollars_of_freight: Str, currency: Str) -> BrowserTab {
  tab = open_tab("/")
  enter(tab, "Edit El Mirador", [("Freight, USD per kg", dollars_of_freight)])
  remove(tab, "El Mirador")
  enter(tab, "Rates", [("Your own currency", currency)])
  tab.click("Undo")
  tab
}

test "a lot that's put back has its freight in the currency that she counts in now" {
  tab = put_back_after_changing_currency("2", "Japanese yen")
  expect tab.is_visible("La Esperanza comes first") and tab.count(css(".toast")) == 0
  tab.click("Edit El Mirador")
  expect tab.value("Freight, JPY per kg") == "300.00"
}

test "Undo puts back a lot whose freight can't be converted, and she's told" {
  tab = put_back_after_changing_currency("100", "Indonesian rupiah")
  expect tab.has_text(css(".toast"), "The freight for El Mirador couldn't be converted")
  tab.click("Edit El Mirador")
  expect tab.value("Freight, IDR per kg") == ""
}
