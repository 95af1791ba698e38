// Reads the scales backward, from a number of points to the readings that earn them.
import ./lot { Cup, CupPoints, Fit, Lot, Moisture, Percent, Readings }
import ./scales { Points, Scales, driest_ideal, full_marks, moisture_margin, ramp, wettest_ideal }
import ./scoring { Criterion, Yardstick }

// What can be missing from a lot. Its price never is.
pub table Measurement | criterion: Criterion {
  cup                 | :taste
  moisture            | :moisture
  arrival             | :arrival
  fit                 | :fit
}

pub type Target =
  | cup_at_least(Cup)
  | moisture_between(Moisture, Moisture)
  | days_late_at_most(Int)
  | fit_at_least(Fit)

pub spec fn is_met(target: Target, readings: Readings, scales: Scales) -> Bool {
  match target {
    :cup_at_least(least) => readings.cup is some(cup) and cup >= least
    :moisture_between(low, high) => readings.moisture is some(moisture) and low <= moisture <= high
    :days_late_at_most(days) =>
      readings.arrival is some(day) and day.day_number() <= scales.needed_by.day_number() + days
    :fit_at_least(least) => readings.fit is some(fit) and Int(fit) >= Int(least)
  }
}

// The readings that earn at least `points`.
pub fn target_for(scales: Scales, measurement: Measurement, points: Points) -> Target {
  require points > 0

  match measurement {
    :cup => {
      above_poor = distance_for(points, scales.great_cup.units - scales.poor_cup.units)
      :cup_at_least(scales.poor_cup + CupPoints.units(above_poor))
    }
    :moisture => {
      slack = Percent.units(moisture_margin - distance_for(points, moisture_margin))
      :moisture_between(driest_ideal - slack, wettest_ideal + slack)
    }
    :arrival => :days_late_at_most(scales.days_late - distance_for(points, scales.days_late))
    :fit => :fit_at_least(Fit.all[distance_for(points, Int(Fit.ideal))])
  }
}

fn distance_for(points: Points, span: Int) -> Int {
  require points > 0 and 0 < span <= 10_000
  claim 0 < result <= span
  claim every distance: Int { (ramp(distance, span) >= points) == (distance >= result) }

  (points * span).ceil_div(full_marks)
}

pub proof fn targets_are_exact(
  yardstick: Yardstick,
  lot: Lot,
  measurement: Measurement,
  needed: Points,
) {
  require needed > 0
  claim is_met(target_for(yardstick.scales, measurement, needed), lot.readings, yardstick.scales)
      == (yardstick.points(lot, measurement.criterion) is some(points) and points >= needed) by {
    cases measurement
  }
}
