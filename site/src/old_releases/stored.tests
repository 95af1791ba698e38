// What old releases stored, and the page opened on it.
import json
import test_tabs { BrowserTab, open_tab }

// The samples and one lot of her own, without the rates that none of them uses.
pub const trip_of_269de2d: Str = embed "stored/269de2d_trip.json"

// All of the storage, by its keys. She had typed a freight of 2, and 27 lempiras.
pub const estimates_and_rates_of_269de2d: Str = embed "stored/269de2d_estimates_and_rates.json"

// One draft, of a new lot that has no "They have".
pub const new_lot_of_7eea700: Str = embed "stored/7eea700_new_lot.json"
pub const new_lots_id = "ce32feb0-cc80-4429-a900-9b06bee105c2"

// All of the storage, by its keys. She had offered La Esperanza Q500, left four forms half-filled,
// and was showing the grower.
pub const trip_and_forms_of_f060be0: Str = embed "stored/f060be0_trip_and_forms.json"

pub fn open_on_storage(storage: Str) -> BrowserTab {
  tab = open_tab("/")
  for name, text in json.decode<Map<Text, Text>>(storage) { tab.store(:unsent, name, text) }

  tab.reload()
  tab
}
