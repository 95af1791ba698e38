// What the page's tests share: opening it, then the steps that she takes, then reading it back.
// Lots and yardsticks to open it on are in rules/fixtures.tests.
import json
import test_tabs { BrowserTab, css, open_tab, wait }
import ./rules/fixtures { plain }
import ./rules/lot { Lot }
import ./rules/scoring { Yardstick }
import ./rules/trip { Trip }

// The lots get the ids 1, 2 and so on.
pub fn open_with(lots: [Lot], yardstick: Yardstick = plain) -> BrowserTab {
  var chosen = Trip(yardstick)
  for lot in lots { chosen.add(lot) }
  tab = open_tab("/")
  tab.store(:unsent, "coffee-lots", json.encode(chosen))
  tab
}

// Opens a form by its button, types in each field, and saves it.
pub fn enter(tab: BrowserTab, button: Str, entries: [(Str, Str)]) {
  tab.click(button)
  for (field, typed) in entries { tab.type(field, typed) }

  tab.click("Save")
}

// Enters a lot of her own, with 10.5% moisture, a good fit and no arrival date.
pub fn fill_in_green_lot(tab: BrowserTab, farm: Str, dollars_per_lb: Str, cup: Str) {
  tab.click("Add a lot")
  tab.type("Farm", farm)
  tab.type("Price", dollars_per_lb)
  tab.type("In", "US dollars")
  tab.type("Per", "lb")
  tab.type("Of", "green")
  tab.type("Cupping score", cup)
  tab.type("Moisture when dried, %", "10.5")
  tab.type("Fit with your blend", "Good")
}

pub fn add_green_lot(tab: BrowserTab, farm: Str, dollars_per_lb: Str, cup: Str) {
  fill_in_green_lot(tab, farm, dollars_per_lb, cup)
  tab.click("Save")
}

pub fn remove(tab: BrowserTab, farm: Str) {
  tab.click("Edit {farm}")
  tab.click("Remove")
}

pub fn order_2000_bags(tab: BrowserTab, budget: Str = "") {
  enter(tab, "Your order", [("Bags needed", "2000"), ("Budget, USD", budget)])
}

pub const offer_field = css("dialog input[inputmode=decimal]")
pub const agreed_box = "They've agreed, so make this their price"

pub fn open_offer(tab: BrowserTab, farm: Str) {
  tab.click(css(`button[aria-label^="Offer to ` + farm + `:"]`))
}

pub fn save_offers(tab: BrowserTab, farm: Str, amounts: [Str]) {
  for amount in amounts {
    open_offer(tab, farm)
    tab.type(offer_field, amount)
    tab.click("Save")
  }
}

// Saves an offer that the grower has agreed to.
pub fn agree_at(tab: BrowserTab, farm: Str, amount: Str) {
  open_offer(tab, farm)
  tab.type(offer_field, amount)
  tab.click(agreed_box)
  tab.click("Save")
}

// Holds the button that takes her from a grower's screen to the comparison.
pub fn go_back(tab: BrowserTab) {
  tab.fire_event("Hold to go back", "pointerdown")
  wait(2s)
}

pub fn saved_trip(tab: BrowserTab) -> Trip {
  json.decode<Trip>(tab.stored(:unsent, "coffee-lots") else panic("nothing is saved"))
}

pub fn ruled_out(tab: BrowserTab) -> List<Text> { tab.texts(css(".lot:has(.reasons) h2")) }

pub const samples_notice = "Made-up sample lots are counting against yours."

pub fn marked_as_samples(tab: BrowserTab) -> List<Text> { tab.texts(css(".lot:has(.sample) h2")) }

// The offers that the grower is shown: her present one, and then any earlier one. It goes back
// afterward.
pub fn offers_shown(tab: BrowserTab, farm: Str) -> List<Text> {
  tab.click("Show grower at {farm}")
  shown = tab.texts(css(".undecided, .amount, .earlier b"))
  go_back(tab)
  shown
}

// On a tablet, with no scrolling. That's the figure and every line below it, down to "Sure to win".
pub fn expect_four_ceilings_in_view(tab: BrowserTab) {
  tab.resize(1180, 820)
  weights = tab.bounding_box(css(".priorities"))
  for place in 1..=4 {
    ceiling = tab.bounding_box(css(".lot:nth-child({place}) .ceiling"))
    expect 0.0 < ceiling.y and ceiling.y + ceiling.height <= weights.y
  }

  expect tab.bounding_box(css("h1")).y > 0.0
}
