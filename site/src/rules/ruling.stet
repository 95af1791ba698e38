// Whether one lot can meet the roaster's order. No weight has a say, and nor has any other lot.
import time { Date }
import ./lot { Count, Cup, Lot, Moisture }
import ./order { Budget }
import ./purchase { Quantity, purchase_of, quantity_for }
import ./scoring { Yardstick }

pub type Reason =
  | too_little(stock: Count, needed: Quantity)
  | over_budget(landed: i128, budget: Budget)
  | poor_cup(cup: Cup, lowest: Cup)
  | too_wet(moisture: Moisture, highest: Moisture)
  | too_late(arrival: Date, last: Date)

pub fn meets_order(yardstick: Yardstick, lot: Lot) -> Bool {
  claim never panics
  claim terminates

  meets_all_but_budget(yardstick, lot) and is_within_budget(yardstick, lot)
}

pub fn meets_all_but_budget(yardstick: Yardstick, lot: Lot) -> Bool {
  has_enough(yardstick, lot) and yardstick.order.accepts(lot.readings)
}

fn has_enough(yardstick: Yardstick, lot: Lot) -> Bool {
  (some(bags), some(stock)) = (yardstick.order.bags, lot.stock) else return true
  stock >= quantity_for(yardstick.estimates, lot, bags)
}

pub fn is_within_budget(yardstick: Yardstick, lot: Lot) -> Bool {
  (some(bags), some(budget)) = (yardstick.order.bags, yardstick.order.budget) else return true
  purchase_of(yardstick.estimates, lot, bags).landed <= budget.units
}

pub fn reasons_against(yardstick: Yardstick, lot: Lot) -> List<Reason> {
  // No lot is ruled out without her being told why.
  claim result.is_empty() == meets_order(yardstick, lot)

  (wanted, readings) = (yardstick.order, lot.readings)
  var reasons = List<Reason>()
  if wanted.bags is some(bags) {
    bought = purchase_of(yardstick.estimates, lot, bags)
    if lot.stock is some(stock) and stock < bought.quantity {
      reasons.push(:too_little(stock, bought.quantity))
    }

    if wanted.budget is some(budget) and bought.landed > budget.units {
      reasons.push(:over_budget(bought.landed, budget))
    }
  }

  if readings.cup is some(cup) and wanted.lowest_cup is some(lowest) and cup < lowest {
    reasons.push(:poor_cup(cup, lowest))
  }

  if readings.moisture is some(wet) and wanted.highest_moisture is some(highest) and wet > highest {
    reasons.push(:too_wet(wet, highest))
  }

  if readings.arrival is some(day)
      and wanted.last_arrival is some(last)
      and day.day_number() > last.day_number() {
    reasons.push(:too_late(day, last))
  }

  reasons
}
