// However a lot is measured, it stays within its range, and both ends of that can be reached.
import ../contending { best_moisture, most_for_moisture, score_within_limits, stays_in }
import ../lot { Lot, max_cup }
import ../ruling { meets_order }
import ../scoring { Outlook, Yardstick }
import ./measuring {
  at_its_best, at_its_worst, best_readings, drier_earns_under_half, is_measured_further,
}

pub proof fn measuring_stays_in_range(
  yardstick: Yardstick,
  lot: Lot,
  later: Lot,
  outlook: Outlook,
) {
  require is_measured_further(later, lot)
  claim yardstick.score(lot, :worst)
    <= yardstick.score(later, outlook)
    <= yardstick.score(lot, :best)
}

pub proof fn only_the_unmeasured_widens(yardstick: Yardstick, lot: Lot) {
  spec unmeasured_weight = (if lot.readings.cup is none { yardstick.weights.taste } else { 0 })
    + (if lot.readings.moisture is none { yardstick.weights.moisture } else { 0 })
    + (if lot.readings.arrival is none { yardstick.weights.arrival } else { 0 })
    + (if lot.readings.fit is none { yardstick.weights.fit } else { 0 })
  claim yardstick.score(lot, :best) - yardstick.score(lot, :worst)
    == unmeasured_weight * yardstick.scales.full_marks()
}

pub spec fn falls_between_outlooks(yardstick: Yardstick, lot: Lot, later: Lot) -> Bool {
  if meets_order(yardstick, later) {
    stays_in(yardstick, lot, :best)
      and yardstick.score(lot, :worst)
        <= yardstick.score(later, :middle)
        <= score_within_limits(yardstick, lot, :best)
  } else {
    not stays_in(yardstick, lot, :worst)
  }
}

pub proof fn outlooks_come_true(yardstick: Yardstick, lot: Lot, later: Lot) {
  require is_measured_further(later, lot)
  claim falls_between_outlooks(yardstick, lot, later)

  measuring_stays_in_range(yardstick, lot, later, :middle)
  if lot.readings.moisture is none and meets_order(yardstick, later) {
    no_moisture_earns_more(yardstick, later)
    spec most = most_for_moisture(yardstick)
    spec earned = yardstick.marks(later, :moisture) else Outlook.middle.assumed(yardstick.scales)
    prove yardstick.weights.moisture * earned <= yardstick.weights.moisture * most
  }
}

proof fn no_moisture_earns_more(yardstick: Yardstick, lot: Lot) {
  require yardstick.order.accepts(lot.readings)
  claim if lot.readings.moisture is some(moisture) {
    yardstick.scales.moisture_marks(moisture) <= most_for_moisture(yardstick)
  }
}

pub proof fn both_ends_can_be_reached(yardstick: Yardstick, lot: Lot) {
  require yardstick.scales.ends_on_the_calendar()
  claim yardstick.score(at_its_best(yardstick, lot), :middle)
    == score_within_limits(yardstick, lot, :best)
  claim yardstick.score(at_its_worst(lot), :middle) == yardstick.score(lot, :worst)
  claim meets_order(yardstick, at_its_best(yardstick, lot)) == stays_in(yardstick, lot, :best)
  claim meets_order(yardstick, at_its_worst(lot)) == stays_in(yardstick, lot, :worst)

  prove yardstick.scales.taste_marks(max_cup) == yardstick.scales.full_marks()
  prove yardstick.scales.fit_marks(:ideal) == yardstick.scales.full_marks()
  prove best_readings(yardstick).arrival is some(day)
    and yardstick.scales.arrival_marks(day) == yardstick.scales.full_marks()

  drier_earns_under_half(yardstick.scales, best_moisture(yardstick))
}
