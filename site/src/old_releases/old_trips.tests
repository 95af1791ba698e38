import test_tabs { BrowserTab, css, open_tab }
import ../helpers { go_back, marked_as_samples, offers_shown, samples_notice, save_offers }
import ./stored { open_on_storage, trip_and_forms_of_f060be0, trip_of_269de2d }

with test_tabs

fn open_on_trip(saved: Str) -> BrowserTab {
  tab = open_tab("/")
  tab.store(:unsent, "coffee-lots", saved)
  tab.reload()
  tab
}

test "a trip that 269de2d saved opens with all of its lots, the samples marked and their notice" {
  tab = open_on_trip(trip_of_269de2d)
  expect tab.count(css(".lot")) == 5 and tab.is_visible(samples_notice)
  expect marked_as_samples(tab) == ["La Esperanza", "El Mirador", "Los Pinos", "Las Nubes"]
}

test "a sample whose grower she changed in 269de2d is her own" {
  tab = open_on_trip(trip_of_269de2d.replace("Marta Xol", "Rosa Tzoc"))
  expect marked_as_samples(tab) == ["El Mirador", "Los Pinos", "Las Nubes"]
  tab.click("Clear samples")
  expect tab.texts(css(".lot h2")) == ["La Esperanza", "El Roble"]
}

test "a trip that f060be0 saved has no earlier offers, until she replaces its offer" {
  tab = open_on_storage(trip_and_forms_of_f060be0)
  expect tab.texts(css(".amount, .earlier")) == ["Q500"]
  go_back(tab)
  expect offers_shown(tab, "La Esperanza") == ["Q500"]
  save_offers(tab, "La Esperanza", ["510"])
  expect offers_shown(tab, "La Esperanza") == ["Q510", "Q500"]
}
