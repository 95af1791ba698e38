// Whether one lot can meet the roaster's order. No weight has a say, and nor has any other lot.
import time { Date }
import ./lot { Count, Cup, Lot, Moisture }
import ./order { Budget, Order }
import ./purchase { Quantity, purchase_of, quantity_for }
import ./scales { Marks, driest_ideal }
import ./scoring { Outlook, Yardstick }

pub type Reason =
  | too_little(stock: Count, needed: Quantity)
  | over_budget(landed: i128, budget: Budget)
  | poor_cup(cup: Cup, lowest: Cup)
  | too_wet(moisture: Moisture, highest: Moisture)
  | too_late(arrival: Date, last: Date)

pub fn meets_order(yardstick: Yardstick, lot: Lot) -> Bool {
  claim never panics
  claim terminates

  meets_all_but_budget(yardstick, lot) and is_within_budget(yardstick, lot)
}

pub fn meets_all_but_budget(yardstick: Yardstick, lot: Lot) -> Bool {
  has_enough(yardstick, lot) and yardstick.order.accepts(lot.readings)
}

fn has_enough(yardstick: Yardstick, lot: Lot) -> Bool {
  (some(bags), some(stock)) = (yardstick.order.bags, lot.stock) else return true
  stock >= quantity_for(yardstick.estimates, lot, bags)
}

pub fn is_within_budget(yardstick: Yardstick, lot: Lot) -> Bool {
  (some(bags), some(budget)) = (yardstick.order.bags, yardstick.order.budget) else return true
  purchase_of(yardstick.estimates, lot, bags).landed <= budget.units
}

pub fn reasons_against(yardstick: Yardstick, lot: Lot) -> List<Reason> {
  // No lot is ruled out without her being told why.
  claim result.is_empty() == meets_order(yardstick, lot)

  (wanted, readings) = (yardstick.order, lot.readings)
  var reasons = List<Reason>()
  if wanted.bags is some(bags) {
    bought = purchase_of(yardstick.estimates, lot, bags)
    if lot.stock is some(stock) and stock < bought.quantity {
      reasons.push(:too_little(stock, bought.quantity))
    }

    if wanted.budget is some(budget) and bought.landed > budget.units {
      reasons.push(:over_budget(bought.landed, budget))
    }
  }

  if readings.cup is some(cup) and wanted.lowest_cup is some(lowest) and cup < lowest {
    reasons.push(:poor_cup(cup, lowest))
  }

  if readings.moisture is some(wet) and wanted.highest_moisture is some(highest) and wet > highest {
    reasons.push(:too_wet(wet, highest))
  }

  if readings.arrival is some(day)
      and wanted.last_arrival is some(last)
      and day.day_number() > last.day_number() {
    reasons.push(:too_late(day, last))
  }

  reasons
}

// Whether the lot meets her order, if its missing measurements turn out as `outlook` says.
pub fn stays_in(yardstick: Yardstick, lot: Lot, outlook: Outlook) -> Bool {
  claim never panics
  claim terminates

  meets_order(yardstick, lot)
    and not (outlook == :worst and yardstick.order.could_refuse_any(lot.readings))
}

// The score that a lot competes with, if it stays in. That's just its score, unless her limit is
// drier than the ideal. Then the top of its range takes a moisture that would rule it out.
pub fn score_within_limits(yardstick: Yardstick, lot: Lot, outlook: Outlook) -> i128 {
  claim never panics
  claim terminates

  score = yardstick.score(lot, outlook)
  if outlook != :best or lot.readings.moisture is not none { return score }
  score
    - yardstick.weights.moisture * (yardstick.scales.full_marks() - most_for_moisture(yardstick))
}

// The lot can always keep its half marks, by not being measured.
internal fn most_for_moisture(yardstick: Yardstick) -> Marks {
  scales = yardstick.scales
  max(scales.moisture_marks(best_moisture(yardstick)), Outlook.middle.assumed(scales))
}

pub fn best_moisture(yardstick: Yardstick) -> Moisture {
  min(driest_ideal, yardstick.order.highest_moisture else driest_ideal)
}

pub proof fn an_order_changes_no_score(
  yardstick: Yardstick,
  wanted: Order,
  lot: Lot,
  outlook: Outlook,
) {
  claim Yardstick { ..yardstick, order: wanted }.score(lot, outlook)
    == yardstick.score(lot, outlook)
}

pub proof fn with_no_order_only_scores_count(yardstick: Yardstick, lot: Lot, outlook: Outlook) {
  require yardstick.order == Order {}
  claim stays_in(yardstick, lot, outlook)
  claim score_within_limits(yardstick, lot, outlook) == yardstick.score(lot, outlook)
}
