// What can be missing from a lot. Its price never is.
import ./lot { Readings }
import ./scoring { Criterion }

pub table Measurement | criterion: Criterion {
  cup                 | :taste
  moisture            | :moisture
  arrival             | :arrival
  fit                 | :fit
}

pub spec fn is_missing(measurement: Measurement, readings: Readings) -> Bool {
  match measurement {
    :cup => readings.cup is none
    :moisture => readings.moisture is none
    :arrival => readings.arrival is none
    :fit => readings.fit is none
  }
}
