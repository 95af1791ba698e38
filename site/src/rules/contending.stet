// How a lot competes under her order, while some of its measurements are missing.
import ./lot { Lot, Moisture }
import ./order { Order }
import ./ruling { meets_order }
import ./scales { Marks, driest_ideal }
import ./scoring { Outlook, Yardstick }

// Whether the lot meets her order, if its missing measurements turn out as `outlook` says.
pub fn stays_in(yardstick: Yardstick, lot: Lot, outlook: Outlook) -> Bool {
  claim never panics
  claim terminates

  meets_order(yardstick, lot)
    and not (outlook == :worst and yardstick.order.could_refuse_any(lot.readings))
}

// The score that a lot competes with, if it stays in. That's just its score, unless her limit is
// drier than the ideal. Then the top of its range takes a moisture that would rule it out.
pub fn score_within_limits(yardstick: Yardstick, lot: Lot, outlook: Outlook) -> i128 {
  claim never panics
  claim terminates

  score = yardstick.score(lot, outlook)
  if outlook != :best or lot.readings.moisture is not none { return score }
  score
    - yardstick.weights.moisture * (yardstick.scales.full_marks() - most_for_moisture(yardstick))
}

// The lot can always keep its half marks, by not being measured.
internal fn most_for_moisture(yardstick: Yardstick) -> Marks {
  scales = yardstick.scales
  max(scales.moisture_marks(best_moisture(yardstick)), Outlook.middle.assumed(scales))
}

pub fn best_moisture(yardstick: Yardstick) -> Moisture {
  min(driest_ideal, yardstick.order.highest_moisture else driest_ideal)
}

pub proof fn an_order_changes_no_score(
  yardstick: Yardstick,
  wanted: Order,
  lot: Lot,
  outlook: Outlook,
) {
  claim Yardstick { ..yardstick, order: wanted }.score(lot, outlook)
    == yardstick.score(lot, outlook)
}

pub proof fn with_no_order_only_scores_count(yardstick: Yardstick, lot: Lot, outlook: Outlook) {
  require yardstick.order == Order {}
  claim stays_in(yardstick, lot, outlook)
  claim score_within_limits(yardstick, lot, outlook) == yardstick.score(lot, outlook)
}
