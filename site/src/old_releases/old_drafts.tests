import test_tabs { BrowserTab, css, open_tab }
import ../helpers { go_back, offer_field, saved_trip }
import ../rules/fixtures { april_1 }
import ../rules/lot { Lot, Readings }
import ../rules/price { Price, Terms }
import ./stored {
  estimates_and_rates_of_269de2d, new_lot_of_7eea700, new_lots_id, open_on_storage,
  trip_and_forms_of_f060be0,
}

with test_tabs

test "estimates and rates that 269de2d kept half-filled can be finished" {
  tab = open_on_storage(estimates_and_rates_of_269de2d)
  expect tab.texts(css(".draft h2")).sorted() == ["Your estimates", "Your rates"]
  for title in ["Your estimates", "Your rates"] {
    tab.click("Continue: {title}")
    tab.click("Save")
  }

  names_and_bags = tab.texts(css(".lot h2, .fact:first-child b")).chunks(2).map(it => it.join(" "))
  expect names_and_bags.has("La Esperanza $6.34") and names_and_bags.has("Los Pinos $6.05")
  expect tab.count(css(".draft")) == 0
}

test "a new lot that 7eea700 kept half-filled can be finished, however often she reloads" {
  tab = open_tab("/")
  tab.store(:unsent, "stet-draft/{new_lots_id}", new_lot_of_7eea700)
  for _ in 0..each(1, 2) {
    tab.reload()
    tab.click(each("Continue: A new lot", "Add a lot"))
    expect tab.value("Cupping score") == "8x" and tab.count(css(".draft dd")) == 0
  }

  tab.type("Cupping score", "85")
  tab.click("Save")
  expect saved_trip(tab).lots == [
    Lot {
      id: 5,
      farm: "El Roble",
      grower: "Rosa Pop",
      coffee: "Washed",
      asking: Price {
        amount: 2400,
        terms: Terms { currency: :gtq, unit: :quintal_100_lb, stage: :parchment },
      },
      readings: Readings { cup: 85, moisture: 10.5, arrival: april_1, fit: :good },
      milling_yield: 80,
      freight: 2,
    },
  ]
  expect tab.count(css(".draft")) == 0
}

const farms = css(".draft dd:first-of-type")

fn with_two_old_new_lots() -> BrowserTab {
  tab = open_tab("/")
  for (id, farm) in [
    (new_lots_id, "El Roble"),
    ("00000000-cc80-4429-a900-9b06bee105c2", "El Pino"),
  ] {
    draft = new_lot_of_7eea700.replace(new_lots_id, id).replace("El Roble", farm)
    tab.store(:unsent, "stet-draft/{id}", draft)
  }

  tab.reload()
  tab
}

test "of two old new lots, Continue opens the one that she chose, and the other is kept" {
  tab = with_two_old_new_lots()
  (listed, at) = (tab.texts(farms), each(0, 1))
  tab.click(css(".draft:nth-of-type({at + 1}) .primary"))
  expect tab.value("Farm") == listed[at]
  tab.type("Cupping score", "85")
  tab.click(each("Save", "Cancel"))
  tab.reload()
  expect tab.texts(farms) == [listed[1 - at]]
}

test "Continue opens the old new lot that she chose, even if she has left the other in the form" {
  tab = with_two_old_new_lots()
  tab.click("Add a lot")
  tab.reload()
  (listed, at) = (tab.texts(farms), each(0, 1))
  tab.click(css(".draft:nth-of-type({at + 1}) .primary"))
  expect tab.value("Farm") == listed[at]

  // Neither is lost, however often she leaves them.
  for farm in [listed[1 - at], listed[at]] {
    tab.reload()
    expect tab.texts(farms).sorted() == ["El Pino", "El Roble"]
    place = tab.texts(farms).find(farm) else panic("it's listed")
    tab.click(css(".draft:nth-of-type({place + 1}) .primary"))
    expect tab.value("Farm") == farm and tab.value("Cupping score") == "8x"
  }

  tab.type("Cupping score", "85")
  tab.click(each("Save", "Cancel"))
  tab.reload()
  expect tab.texts(farms) == [listed[1 - at]]
}

fn with_four_old_forms() -> BrowserTab {
  tab = open_on_storage(trip_and_forms_of_f060be0)
  go_back(tab)
  tab
}

test "a lot's details, reading and offer that f060be0 kept half-filled can be finished" {
  tab = with_four_old_forms()
  var expected = copy saved_trip(tab).lots[0]
  for title in ["Details of", "Moisture of", "Your offer to"] {
    tab.click("Continue: {title} La Esperanza")
    tab.click("Save")
  }

  expected.asking.amount = 530
  expected.readings.moisture = 11
  expect saved_trip(tab).lots[0] == Lot { ..expected, stock: 90, offer: 510, earlier_offer: 500 }
  expect tab.texts(css(".draft h2")) == ["A new lot"]
}

test "an offer that f060be0 kept half-filled opens unticked" {
  tab = with_four_old_forms()
  tab.click("Continue: Your offer to La Esperanza")
  expect tab.value(offer_field) == "510" and not tab.is_checked(css(".agreed input"))
}

test "a new lot that f060be0 kept half-filled can be finished, with every field as she left it" {
  tab = with_four_old_forms()
  tab.click(each("Continue: A new lot", "Add a lot"))
  for (field, typed) in [
    ("Farm", "El Roble"),
    ("Grower", "Rosa Pop"),
    ("Process and variety", "Washed"),
    ("Price", "2400"),
    ("In", "gtq"),
    ("Per", "quintal_100_lb"),
    ("Of", "parchment"),
    ("They have", "40"),
    ("Cupping score", "8x"),
    ("Moisture when dried, %", "10.5"),
    ("Reaches your roastery", "2027-04-01"),
    ("Fit with your blend", "good"),
    ("Yield as green, %", "80"),
    ("Freight, USD per kg", "2"),
  ] {
    expect tab.value(field) == typed
  }

  tab.type("Cupping score", "85")
  tab.click("Save")
  expect saved_trip(tab).lots.map(lot => lot.stock) == [some(40)]
  expect not tab.is_visible("Continue: A new lot")
}
