// Whether anything that isn't measured yet could change which lot comes first. What each answer
// promises is proved in proofs/one_measurement.stet and proofs/all_measurements.stet.
import ./gaps { Gap, deciding_gaps }
import ./lot { Lot }
import ./prospect { prospect_of }
import ./ranking { have_distinct_ids, ranked }
import ./ruling { meets_order }
import ./scoring { Yardstick }
import ./trip { Trip }

// What could change the choice: nothing, any one of these measurements, or only several together,
// which could put one of these rivals first.
pub type Doubt = settled | any_one_of(gaps: List<Gap>) | only_together(rivals: List<Lot>)

pub fn doubt_about(trip: Trip) -> Doubt {
  spec deciding = deciding_gaps(trip.yardstick, trip.lots)
  claim match result {
    :any_one_of(listed) => listed == deciding and not listed.is_empty()
    :only_together(named) =>
      deciding.is_empty() and not named.is_empty() and have_distinct_ids(named)
    :settled => deciding.is_empty()
  }

  // No lot that's ruled out is in the advice.
  claim match result {
    :any_one_of(listed) => every gap in listed { meets_order(trip.yardstick, gap.lot) }
    :only_together(named) => every rival in named { meets_order(trip.yardstick, rival) }
    :settled => true
  }

  (yardstick, lots) = (trip.yardstick, trip.lots)
  found = deciding_gaps(yardstick, lots)
  if not found.is_empty() { return :any_one_of(found) }

  rivals = rivals_in_the_running(yardstick, lots)
  if rivals.is_empty() { :settled } else { :only_together(rivals) }
}

// The best comes first.
internal fn rivals_in_the_running(yardstick: Yardstick, lots: [Lot]) -> List<Lot> {
  claim every lot: Lot {
    result.has(lot)
      == (lots.has(lot)
        and lot.id != winner(yardstick, lots)
        and prospect_of(yardstick, lots, lot) != :out_of_the_running)
  }

  claim if have_distinct_ids(lots) { have_distinct_ids(result) }

  in_order = ranked(yardstick, lots)
  first = in_order.first() else return []
  in_order.filter(
    lot => lot.id != first.id and prospect_of(yardstick, lots, lot) != :out_of_the_running
  )
}

// The id of the lot that the page puts first, unless they're all ruled out.
internal spec fn winner(yardstick: Yardstick, lots: [Lot]) -> Int? {
  first = try ranked(yardstick, lots).first()
  if meets_order(yardstick, first) { first.id } else { none }
}
