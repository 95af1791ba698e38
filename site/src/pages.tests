// Opens the page on lots that a test has chosen.
import json
import test_tabs { BrowserTab, open_tab }
import ./rules/fixtures { plain }
import ./rules/lot { Lot }
import ./rules/scoring { Yardstick }
import ./rules/trip { Trip }

// The lots get the ids 1, 2 and so on.
pub fn open_with(lots: [Lot], yardstick: Yardstick = plain) -> BrowserTab {
  var chosen = Trip(yardstick)
  for lot in lots { chosen.add(lot) }
  tab = open_tab("/")
  tab.store(:unsent, "coffee-lots", json.encode(chosen))
  tab
}

pub fn saved_trip(tab: BrowserTab) -> Trip {
  json.decode<Trip>(tab.stored(:unsent, "coffee-lots") else panic("nothing is saved"))
}
