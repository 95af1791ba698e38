// How the proofs speak of taking measurements. In each, `later` is a lot after some were taken.
import ../contending { best_moisture }
import ../lot { Lot, Moisture, Readings, max_cup, max_moisture, min_cup }
import ../measurement { Measurement }
import ../scales { Scales, driest_ideal, last_day }
import ../scoring { Outlook, Yardstick }

// Whether any number of the lot's missing measurements were taken, and nothing else changed.
pub spec fn is_measured_further(later: Lot, lot: Lot) -> Bool {
  (now, was) = (later.readings, lot.readings)
  later == Lot { ..lot, readings: now }
    and (was.cup is none or now.cup == was.cup)
    and (was.moisture is none or now.moisture == was.moisture)
    and (was.arrival is none or now.arrival == was.arrival)
    and (was.fit is none or now.fit == was.fit)
}

pub spec fn are_measured_further(later: [Lot], lots: [Lot]) -> Bool {
  later.size == lots.size and every i in 0..lots.size { is_measured_further(later[i], lots[i]) }
}

// Whether just this one missing measurement was taken, and nothing else changed.
pub spec fn is_measured_once(later: Lot, lot: Lot, measurement: Measurement) -> Bool {
  later != lot and lot == with_one_reading(later, measurement, Readings {})
}

// The lot, with its reading of this measurement replaced by the one in `from`.
pub spec fn with_one_reading(lot: Lot, measurement: Measurement, from: Readings) -> Lot {
  readings = match measurement {
    :cup => Readings { ..lot.readings, cup: from.cup }
    :moisture => Readings { ..lot.readings, moisture: from.moisture }
    :arrival => Readings { ..lot.readings, arrival: from.arrival }
    :fit => Readings { ..lot.readings, fit: from.fit }
  }

  Lot { ..lot, readings }
}

spec fn with_missing_readings(lot: Lot, from: Readings) -> Lot {
  readings = Readings {
    cup: lot.readings.cup else from.cup,
    moisture: lot.readings.moisture else from.moisture,
    arrival: lot.readings.arrival else from.arrival,
    fit: lot.readings.fit else from.fit,
  }

  Lot { ..lot, readings }
}

// These score the most that any readings within her limits can.
pub spec fn best_readings(yardstick: Yardstick) -> Readings {
  needed_by = yardstick.scales.needed_by
  last = yardstick.order.last_arrival else needed_by
  arrival = if last.day_number() < needed_by.day_number() { last } else { needed_by }
  Readings { cup: max_cup, moisture: best_moisture(yardstick), arrival, fit: :ideal }
}

// These score nothing, and are past her limits if any readings are.
pub spec fn worst_readings() -> Readings {
  Readings { cup: min_cup, moisture: max_moisture, arrival: last_day, fit: :clashing }
}

// This is half way up the dry side of its scale, so it earns just what not being measured does.
pub const half_marks_moisture: Moisture = 9

pub proof fn drier_earns_under_half(scales: Scales, moisture: Moisture) {
  require moisture <= driest_ideal
  claim (moisture < half_marks_moisture)
    == (scales.moisture_marks(moisture) < Outlook.middle.assumed(scales))
}

// The lot, if all that's missing goes its way. That may be by leaving its moisture unmeasured.
pub spec fn at_its_best(yardstick: Yardstick, lot: Lot) -> Lot {
  best = best_readings(yardstick)
  moisture = if best_moisture(yardstick) < half_marks_moisture { none } else { best.moisture }
  with_missing_readings(lot, Readings { ..best, moisture })
}

pub spec fn at_its_worst(lot: Lot) -> Lot { with_missing_readings(lot, worst_readings()) }
