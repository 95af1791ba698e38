import random
import test_tabs { BrowserTab, css, open_tab }
import ./helpers {
  add_green_lot, enter, fill_in_green_lot, offers_shown, remove, save_offers, saved_trip,
}

with test_tabs

test "her first two lots set each other's ceilings" {
  tab = open_tab("/")
  add_green_lot(tab, "El Roble", "4.50", "85")
  expect tab.texts(css(".lot h2, .most")) == ["El Roble", "Comes first at any price"]

  add_green_lot(tab, "Santa Rosa", "4.20", "84")
  tab.reload()
  expect tab.texts(css(".lot h2, .most b")) == ["El Roble", "$4.65", "Santa Rosa", "$4.04"]
  expect tab.texts(css(".score")) == ["65.6", "64.5"]
}

test "only a lot that's saved removes the samples, and Undo brings them back as they were" {
  tab = open_tab("/")
  enter(tab, "Taste of Los Pinos: Could decide", [("Cupping score", "87")])
  expect tab.is_visible("Los Pinos comes first")
  before = saved_trip(tab).lots

  add_green_lot(tab, "El Roble", "0", "85")
  tab.click("Cancel")
  expect saved_trip(tab).lots == before and tab.count(css(".toast")) == 0

  add_green_lot(tab, "El Roble", "4.50", "85")
  expect tab.texts(css(".lot h2")) == ["El Roble"] and tab.is_visible("Removed the sample lots.")
  tab.click("Undo")
  expect saved_trip(tab).lots[1..] == before
  expect tab.is_visible("Taste of Los Pinos: 87.00") and tab.is_visible("Edit El Roble")
}

test "once she has a lot of her own, adding another removes nothing" {
  tab = open_tab("/")
  add_green_lot(tab, "El Roble", "4.50", "85")
  tab.click("Undo")
  expect tab.texts(css(".lot h2"))
    == ["La Esperanza", "El Mirador", "El Roble", "Los Pinos", "Las Nubes"]
  expect tab.texts(css(".most b"))[2] == "$4.01"

  add_green_lot(tab, "Santa Rosa", "4.20", "84")
  expect tab.count(css(".lot")) == 6 and tab.count(css(".toast")) == 0
  tab.click("Clear samples")
  expect tab.texts(css(".most b")) == ["$4.65", "$4.04"]
}

test "a new lot removes nothing if another tab has made a sample her own meanwhile" {
  (adding, renaming) = (open_tab("/"), open_tab("/"))
  renaming.click("Edit Las Nubes")
  renaming.type("Farm", "Santa Rosa")
  fill_in_green_lot(adding, "El Roble", "4.50", "85")
  renaming.click("Save")
  adding.click("Save")
  expect adding.count(css(".lot")) == 5 and renaming.count(css(".lot")) == 5
}

test "an earlier offer outlasts an Undo and a new currency of her own" {
  tab = open_tab("/")
  save_offers(tab, "La Esperanza", ["480", "500"])
  if each(true, false) { remove(tab, "La Esperanza") } else { tab.click("Clear samples") }

  tab.click("Undo")
  enter(tab, "Rates", [("Your own currency", "Euros")])
  expect saved_trip(tab).yardstick.estimates.exchange.home == :eur
  expect offers_shown(tab, "La Esperanza") == ["Q500", "Q480"]
}

fn is_warned(tab: BrowserTab) -> Bool {
  tab.is_visible(
    "Your changes aren't saved. Storage may be full, or this tab out of date. "
      + "Reloading may help, but loses those changes."
  )
}

test "with full storage she's warned after every change, until a save works" {
  tab = open_tab("/")
  tab.click("Taste matters more")
  expect not is_warned(tab)
  tab.set_storage_full(true)
  for (farm, amount) in [("La Esperanza", "500"), ("Los Pinos", "7000")] {
    save_offers(tab, farm, [amount])
    expect is_warned(tab) and not tab.is_visible("Dismiss")
  }

  tab.click("Cost matters more")
  expect is_warned(tab)

  tab.set_storage_full(false)
  save_offers(tab, "El Mirador", ["6"])
  expect not is_warned(tab) and tab.count(css(".offer")) == 3
  before = tab.screen()
  tab.reload()
  expect tab.screen() == before
}

// Each run makes every kind of change, while the storage fills and empties and a second tab saves.
test "she's warned just when the page shows something that a reload would lose" {
  set_time_limit(5m)
  var dice = random.new(each(0..6))
  tab = open_tab("/")
  tab.click("Taste matters less")
  var changes = List.filled_by(9, i => i)
  dice.shuffle(edit changes)
  for change in changes {
    tab.set_storage_full(dice.below(2) == 0)
    match change {
      0 => tab.click("Cost matters more")
      1 => save_offers(tab, "Los Pinos", ["7000"])
      2 => enter(tab, "Edit El Mirador", [("Grower", "Rosa Pop")])
      3 => enter(tab, "Estimates", [("Bag size, g", "250")])
      4 => enter(tab, "Rates", [("Honduran lempiras", "27")])
      5 => enter(tab, "Your order", [("Bags needed", "2000")])
      6 => remove(tab, "Las Nubes")
      7 => _ = offers_shown(tab, "La Esperanza")
      else => {
        other = open_tab("/")
        other.click("Arrival matters more")
        other.close()
      }
    }

    fresh = open_tab("/")
    compared = css(".lot, .beans")
    expect is_warned(tab) == (tab.texts(compared) != fresh.texts(compared))
    fresh.close()
  }
}

test "a tab that had unsaved changes when another tab saved stops saving, until it's reloaded" {
  tab = open_tab("/")
  tab.click("Blend fit matters more")
  tab.set_storage_full(true)
  save_offers(tab, "La Esperanza", ["500"])
  tab.set_storage_full(false)
  save_offers(open_tab("/"), "Los Pinos", ["7000"])
  save_offers(tab, "El Mirador", ["6"])
  expect tab.texts(css(".offer")) == ["Q500", "$6"] and is_warned(tab)
  tab.reload()
  expect tab.texts(css(".offer")) == ["L7,000"] and not is_warned(tab)
}
