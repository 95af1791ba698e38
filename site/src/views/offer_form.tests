import test_tabs { BrowserTab, css, open_tab }
import ../helpers {
  agree_at, agreed_box, enter, offer_field, offers_shown, open_offer, open_with, order_2000_bags,
  remove, save_offers, saved_trip,
}
import ../rules/fixtures { lot_of, plain }

with test_tabs

test "an offer starts blank, and she's told which side of her ceiling it falls" {
  tab = open_tab("/")
  tab.click("Offer to El Mirador: none")
  expect tab.value("Your offer, USD") == ""
  for (offer, told) in [
    ("6.04", "That's $7.49 a bag, and the lot would come first."),
    ("6.05", "That's $7.50 a bag. It's exactly your ceiling, so change it to show the grower."),
    ("6.06", "That's $7.50 a bag, and another lot would win."),
  ] {
    tab.type("Your offer, USD", offer)
    expect tab.texts(css(".preview")) == [told]
  }
}

test "an offer changes no score until the grower agrees to it" {
  tab = open_tab("/")
  save_offers(tab, "El Mirador", ["6.05"])
  expect tab.texts(css(".offer")) == ["$6.05"]
  expect tab.texts(css(".score")) == ["69.1", "67.7", "65.5", "50.2"]

  tab.click("Offer to El Mirador: $6.05")
  tab.click(agreed_box)
  tab.click("Save")
  expect tab.is_visible("El Mirador comes first")
  expect tab.texts(css(".asking"))[0] == "Asks $6.05 · $0 to spare"
}

test "clearing an offer withdraws it, even with the box ticked" {
  tab = open_tab("/")
  save_offers(tab, "El Mirador", ["5"])
  tab.click("Offer to El Mirador: $5")
  tab.click(agreed_box)
  tab.type("Your offer, USD", "")
  tab.click("Save")
  expect tab.is_visible("Offer to El Mirador: none") and tab.is_visible("La Esperanza comes first")
}

test "a new currency, unit or stage withdraws the offer before the grower can see it" {
  (field, choice) = each(("In", "Euros"), ("Per", "kg"), ("Of", "parchment"))
  tab = open_tab("/")
  save_offers(tab, "El Mirador", ["5"])
  expect tab.is_visible("Offer to El Mirador: $5")

  enter(tab, "Edit El Mirador", [(field, choice)])
  expect tab.is_visible("Offer to El Mirador: none")
  tab.click("Show grower at El Mirador")
  expect tab.texts(css("dd")) == ["To be agreed"]
}

test "an agreed price changes that lot's price and offer, and nothing else that's saved" {
  own = Lot { ..lot_of(1, 10, 85), grower: "Ana", milling_yield: 20, freight: 2 }
  rival = Lot { ..lot_of(2, 11, none), offer: 8 }
  tab = open_with([own, rival])
  agree_at(tab, "Farm 1", "9")

  var agreed = Lot { ..own, offer: 9 }
  agreed.asking.amount = 9
  expect saved_trip(tab).lots == [agreed, rival]
  expect saved_trip(tab).yardstick == plain
}

test "an offer that has become her ceiling isn't shown until she changes it" {
  tab = open_tab("/")
  save_offers(tab, "El Mirador", ["6.55"])
  remove(tab, "La Esperanza")
  expect tab.texts(css(".most b"))[0] == "$6.55"

  tab.click("Show grower at El Mirador")
  expect tab.texts(css(".amount")) == []
  expect tab.has_text(css(".preview"), "It's exactly your ceiling")
  tab.type("Your offer, USD", "6.54")
  tab.click("Save")
  tab.click("Show grower at El Mirador")
  expect tab.texts(css(".amount")) == ["$6.54"]
}

test "a price that the grower has agreed to is shown, even at her ceiling" {
  tab = open_tab("/")
  agree_at(tab, "El Mirador", "6.05")
  expect tab.texts(css(".most b"))[0] == "$6.05"
  tab.click("Show grower at El Mirador")
  expect tab.texts(css(".amount")) == ["$6.05"]
}

test "the box to tick is a small square, in a label that's as big as a thumb" {
  tab = open_tab("/")
  tab.resize(each(360, 1180), 820)
  tab.click("Offer to El Mirador: none")
  tab.type("Your offer, USD", "5")
  box = tab.bounding_box(css(".agreed input"))
  expect box.width.round() == box.height.round() and 24.0 <= box.width <= 32.0
  expect tab.bounding_box(css(".agreed")).height.round() >= 48.0
}

test "she's told what her order lands at, and whether the lot would be ruled out" {
  tab = open_tab("/")
  order_2000_bags(tab, budget: "9500")
  tab.click("Offer to La Esperanza: none")
  for (offer, told, total) in [
    ("560", "That's $6.37 a bag, and the lot would be ruled out.", "$9,568.52"),
    (
      "554.92",
      "That's $6.34 a bag. It's exactly your ceiling, so change it to show the grower.",
      "$9,499.91",
    ),
    ("500", "That's $5.97 a bag, and the lot would come first.", "$8,758.13"),
  ] {
    tab.type("Your offer, GTQ", offer)
    expect tab.texts(css(".preview")) == ["{told} Your order lands at {total}."]
  }
}

test "a lower offer can get a lot within her budget, but can't make up for having too little" {
  (stock, told) = each(("1764", "would come first"), ("1763", "would be ruled out"))
  tab = open_tab("/")
  order_2000_bags(tab, budget: "9500")
  enter(tab, "Edit El Mirador", [("They have", stock)])
  tab.click("Offer to El Mirador: none")
  tab.type("Your offer, USD", "4")
  expect tab.has_text(css(".preview"), told)
}

test "an offer at a ceiling that the budget sets is held back" {
  tab = open_tab("/")
  order_2000_bags(tab, budget: "9500")
  enter(tab, "Offer to La Esperanza: none", [("Your offer, GTQ", "554.92")])
  tab.click("Show grower at La Esperanza")
  expect tab.texts(css(".amount")) == [] and tab.has_text(css(".preview"), "exactly your ceiling")
}

const farm = "La Esperanza"

fn having_offered(amounts: [Str]) -> BrowserTab {
  tab = open_tab("/")
  save_offers(tab, farm, amounts)
  tab
}

test "the form names her earlier offer, once there is one" {
  tab = having_offered(["480"])
  open_offer(tab, farm)
  expect tab.count(css(".earlier-offer")) == 0
  tab.type(offer_field, "500")
  tab.click("Save")
  open_offer(tab, farm)
  expect tab.texts(css(".earlier-offer")) == ["Your earlier offer was Q480."]
  expect tab.value(offer_field) == "500.00"
}

test "the offer form says if the grower won't see her earlier offer" {
  tab = having_offered(["544.99", "500"])
  open_offer(tab, farm)
  expect tab.texts(css(".earlier-offer"))
    == ["Your earlier offer was Q544.99. That's your ceiling, so the grower won't see it."]
}

test "only saving a different offer replaces the earlier one, whether or not it was shown" {
  tab = having_offered(["480", "500", "510"])
  expect offers_shown(tab, farm) == ["Q510", "Q500"]

  save_offers(tab, farm, ["510"])
  open_offer(tab, farm)
  tab.type(offer_field, "515")
  if each(true, false) { tab.click("Cancel") } else { tab.reload() }
  expect offers_shown(tab, farm) == ["Q510", "Q500"]

  save_offers(tab, farm, ["505"])
  expect offers_shown(tab, farm) == ["Q505", "Q510"]
}

test "an earlier offer outlasts a new price or a reading, but not new terms" {
  tab = having_offered(["480", "500"])
  enter(tab, "Edit La Esperanza", [("Price", "530")])
  enter(tab, "Moisture of La Esperanza: Could decide", [("Moisture when dried, %", "11")])
  expect offers_shown(tab, farm) == ["Q500", "Q480"]

  (field, choice, written) = each(
    ("Per", "46 kg quintal", "Q505"),
    ("Of", "parchment", "Q505"),
    ("In", "Honduran lempiras", "L505"),
  )

  enter(tab, "Edit La Esperanza", [(field, choice)])
  expect offers_shown(tab, farm) == ["To be agreed"]
  save_offers(tab, farm, ["505"])
  expect offers_shown(tab, farm) == [written]
}

test "emptying her offer forgets the earlier one, and so does agreeing, even to the same amount" {
  tab = having_offered(["480", "500", "", "490"])
  expect offers_shown(tab, farm) == ["Q490"]
  save_offers(tab, farm, ["495"])
  expect offers_shown(tab, farm) == ["Q495", "Q490"]

  agreed = each("510", "495")
  agree_at(tab, farm, agreed)
  expect tab.has_text(css(".first .asking"), "Asks Q{agreed} ")
  expect offers_shown(tab, farm) == ["Q{agreed}"]
}

test "earlier offers move nothing in the verdict, the advice or the ceilings" {
  compared = css(".verdict, .advice, .score, .lot h2, .ceiling")
  tab = having_offered(["900", "1"])
  save_offers(tab, "Las Nubes", ["1", "9000"])
  expect tab.texts(compared) == open_tab("/", browser: "another tablet").texts(compared)
  expect tab.has_text(css(".advice"), "Cup Los Pinos.")
}

test "offering just what they ask isn't agreeing" {
  expect offers_shown(having_offered(["480", "520"]), farm) == ["Q520", "Q480"]
}

test "with forms open in three tabs, the earlier offer is the one that was really replaced" {
  offering = having_offered(["480"])
  open_offer(offering, farm)
  editing = open_tab("/")
  editing.click("Edit La Esperanza")
  editing.type("Price", "530")
  save_offers(open_tab("/"), farm, ["490", "500"])

  offering.type(offer_field, "510")
  offering.click("Save")

  // The first press only points out that the lot has changed.
  for _ in 0..2 { editing.click("Save") }
  expect offers_shown(editing, farm) == ["Q510", "Q500"]
  expect saved_trip(editing).lots[0].asking.amount == 530
}

test "a half-filled offer keeps its tick, which agrees to nothing until she saves" {
  var tab = open_tab("/")
  open_offer(tab, "El Mirador")
  tab.type(offer_field, "5.90")
  tab.click(agreed_box)
  if each(true, false) { tab.reload() } else { tab = open_tab("/") }
  expect tab.is_visible("La Esperanza comes first")

  tab.click("Continue: Your offer to El Mirador")
  expect tab.is_checked(agreed_box)
  tab.click("Save")
  expect tab.is_visible("El Mirador comes first") and tab.texts(css(".score"))[0] == "70.3"
  expect tab.has_text(css(".first .asking"), "Asks $5.90 ")
  expect tab.texts(css(".most b"))[1] == "Q499.18"
}

test "a half-filled offer keeps its tick even if that's her only change" {
  tab = having_offered(["480", "500"])
  open_offer(tab, farm)
  tab.click(agreed_box)
  tab.reload()
  expect tab.texts(css(".draft :is(h2, dd)")) == ["Your offer to La Esperanza", agreed_box]
  tab.click("Continue: Your offer to La Esperanza")
  tab.click("Save")
  tab.click("Show grower at La Esperanza")
  expect tab.texts(css(".amount, .earlier, article > p b")) == ["Q500", "Q500"]
}

test "a tick that's left beside an emptied offer comes back after a reload" {
  tab = having_offered([each("500", "")])
  open_offer(tab, farm)
  tab.type(offer_field, "510")
  tab.click(agreed_box)
  tab.type(offer_field, "")
  tab.reload()
  enter(tab, "Continue: Your offer to La Esperanza", [(offer_field, "505")])
  expect tab.has_text(css(".first .asking"), "Asks Q505 ")
}

test "an agreed price stays their price, and becomes the earlier offer if she offers again" {
  tab = having_offered(["480"])
  agree_at(tab, farm, "500")
  save_offers(tab, farm, ["490"])
  expect tab.texts(css(".first :is(h2, .sample, .most b)")) == [farm, "Sample", "Q544.99"]
  expect tab.texts(css(".score"))[0] == "70.3"
  tab.click("Show grower at La Esperanza")
  expect tab.texts(css(".amount, .earlier b, article > p b")) == ["Q490", "Q500", "Q500"]
}
