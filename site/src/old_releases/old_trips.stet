// Opens a trip, whichever release saved it. A field that it lacks takes its default.
import json
import ../rules/samples { sample_lots }
import ../rules/trip { Trip }

pub fn read_trip(saved: Str) -> Trip? { with_her_lots_unmarked(try json.try_decode<Trip>(saved)) }

// Releases up to 269de2d went on calling a lot a sample after she had changed its grower.
fn with_her_lots_unmarked(found: Trip) -> Trip {
  var opened = copy found
  for sample in sample_lots(found.yardstick.scales.needed_by) {
    for lot in found.lots {
      if lot.farm == sample.farm and lot.grower != sample.grower { opened.make_own(lot.id) }
    }
  }

  opened
}
