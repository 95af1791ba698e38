import test_tabs { css, open_tab }
import ../pages { enter, open_with, order_2000_bags, saved_trip }
import ../rules/fixtures { lot_of, plain }

with test_tabs

test "an offer starts blank, and she's told which side of her ceiling it falls" {
  tab = open_tab("/")
  tab.click("Offer to El Mirador: none")
  expect tab.value("Your offer, USD") == ""
  for (offer, told) in [
    ("6.04", "That's $7.49 a bag, and the lot would come first."),
    ("6.05", "That's $7.50 a bag. It's exactly your ceiling, so change it to show the grower."),
    ("6.06", "That's $7.50 a bag, and another lot would win."),
  ] {
    tab.type("Your offer, USD", offer)
    expect tab.texts(css(".preview")) == [told]
  }
}

test "an offer changes no score until the grower agrees to it" {
  tab = open_tab("/")
  tab.click("Offer to El Mirador: none")
  tab.type("Your offer, USD", "6.05")
  tab.click("Save")
  expect tab.texts(css(".offer")) == ["$6.05"]
  expect tab.texts(css(".score")) == ["69.1", "67.7", "65.5", "50.2"]

  tab.click("Offer to El Mirador: $6.05")
  tab.click("They've agreed, so make this their price")
  tab.click("Save")
  expect tab.is_visible("El Mirador comes first")
  expect tab.texts(css(".asking"))[0] == "Asks $6.05 · $0 to spare"
}

test "clearing an offer withdraws it, even with the box ticked" {
  tab = open_tab("/")
  tab.click("Offer to El Mirador: none")
  tab.type("Your offer, USD", "5")
  tab.click("Save")
  tab.click("Offer to El Mirador: $5")
  tab.click("They've agreed, so make this their price")
  tab.type("Your offer, USD", "")
  tab.click("Save")
  expect tab.is_visible("Offer to El Mirador: none") and tab.is_visible("La Esperanza comes first")
}

test "a new currency, unit or stage withdraws the offer before the grower can see it" {
  (field, choice) = each(("In", "Euros"), ("Per", "kg"), ("Of", "parchment"))
  tab = open_tab("/")
  tab.click("Offer to El Mirador: none")
  tab.type("Your offer, USD", "5")
  tab.click("Save")
  expect tab.is_visible("Offer to El Mirador: $5")

  tab.click("Edit El Mirador")
  tab.type(field, choice)
  tab.click("Save")
  expect tab.is_visible("Offer to El Mirador: none")
  tab.click("Show grower at El Mirador")
  expect tab.texts(css("dd")) == ["To be agreed"]
}

test "an agreed price changes that lot's price and offer, and nothing else that's saved" {
  own = Lot { ..lot_of(1, 10, 85), grower: "Ana", milling_yield: 20, freight: 2 }
  rival = Lot { ..lot_of(2, 11, none), offer: 8 }
  tab = open_with([own, rival])
  tab.click("Offer to Farm 1: none")
  tab.type("Your offer, USD", "9")
  tab.click("They've agreed, so make this their price")
  tab.click("Save")

  var agreed = Lot { ..own, offer: 9 }
  agreed.asking.amount = 9
  expect saved_trip(tab).lots == [agreed, rival]
  expect saved_trip(tab).yardstick == plain
}

test "an offer that has become her ceiling isn't shown until she changes it" {
  tab = open_tab("/")
  tab.click("Offer to El Mirador: none")
  tab.type("Your offer, USD", "6.55")
  tab.click("Save")
  tab.click("Edit La Esperanza")
  tab.click("Remove")
  expect tab.texts(css(".most b"))[0] == "$6.55"

  tab.click("Show grower at El Mirador")
  expect tab.texts(css(".amount")) == []
  expect tab.has_text(css(".preview"), "It's exactly your ceiling")
  tab.type("Your offer, USD", "6.54")
  tab.click("Save")
  tab.click("Show grower at El Mirador")
  expect tab.texts(css(".amount")) == ["$6.54"]
}

test "a price that the grower has agreed to is shown, even at her ceiling" {
  tab = open_tab("/")
  tab.click("Offer to El Mirador: none")
  tab.type("Your offer, USD", "6.05")
  tab.click("They've agreed, so make this their price")
  tab.click("Save")
  expect tab.texts(css(".most b"))[0] == "$6.05"
  tab.click("Show grower at El Mirador")
  expect tab.texts(css(".amount")) == ["$6.05"]
}

test "the box to tick is a small square, in a label that's as big as a thumb" {
  tab = open_tab("/")
  tab.resize(each(360, 1180), 820)
  tab.click("Offer to El Mirador: none")
  tab.type("Your offer, USD", "5")
  box = tab.bounding_box(css(".agreed input"))
  expect box.width.round() == box.height.round() and 24.0 <= box.width <= 32.0
  expect tab.bounding_box(css(".agreed")).height.round() >= 48.0
}

test "she's told what her order lands at, and whether the lot would be ruled out" {
  tab = open_tab("/")
  order_2000_bags(tab, budget: "9500")
  tab.click("Offer to La Esperanza: none")
  for (offer, told, total) in [
    ("560", "That's $6.37 a bag, and the lot would be ruled out.", "$9,568.52"),
    (
      "554.92",
      "That's $6.34 a bag. It's exactly your ceiling, so change it to show the grower.",
      "$9,499.91",
    ),
    ("500", "That's $5.97 a bag, and the lot would come first.", "$8,758.13"),
  ] {
    tab.type("Your offer, GTQ", offer)
    expect tab.texts(css(".preview")) == ["{told} Your order lands at {total}."]
  }
}

test "a lower offer can get a lot within her budget, but can't make up for having too little" {
  (stock, told) = each(("1764", "would come first"), ("1763", "would be ruled out"))
  tab = open_tab("/")
  order_2000_bags(tab, budget: "9500")
  enter(tab, "Edit El Mirador", [("They have", stock)])
  tab.click("Offer to El Mirador: none")
  tab.type("Your offer, USD", "4")
  expect tab.has_text(css(".preview"), told)
}

test "an offer at a ceiling that the budget sets is held back" {
  tab = open_tab("/")
  order_2000_bags(tab, budget: "9500")
  enter(tab, "Offer to La Esperanza: none", [("Your offer, GTQ", "554.92")])
  tab.click("Show grower at La Esperanza")
  expect tab.texts(css(".amount")) == [] and tab.has_text(css(".preview"), "exactly your ceiling")
}
