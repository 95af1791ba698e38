// Reads the scales backward, from a number of marks to the readings that earn them.
import ./lot { Cup, CupPoints, Fit, Lot, Moisture, Percent, Readings }
import ./measurement { Measurement }
import ./order { Order }
import ./scales { Marks, Scales, driest_ideal, max_span, moisture_margin, wettest_ideal }
import ./scoring { Yardstick }

// A target is out of reach if every reading that scores enough is past her limit.
pub type Target =
  | cup_at_least(Cup)
  | moisture_between(Moisture, Moisture)
  | moisture_at_most(Moisture)
  | days_late_at_most(Int)
  | fit_at_least(Fit)
  | out_of_reach

pub spec fn is_met(target: Target, readings: Readings, scales: Scales) -> Bool {
  match target {
    :cup_at_least(least) => readings.cup is some(cup) and cup >= least
    :moisture_between(low, high) => readings.moisture is some(moisture) and low <= moisture <= high
    :moisture_at_most(high) => readings.moisture is some(moisture) and moisture <= high
    :days_late_at_most(days) =>
      readings.arrival is some(day) and day.day_number() <= scales.needed_by.day_number() + days
    :fit_at_least(least) => readings.fit is some(fit) and Int(fit) >= Int(least)
    :out_of_reach => false
  }
}

// The readings that earn at least `marks`.
pub fn target_for(scales: Scales, measurement: Measurement, marks: Marks) -> Target {
  require 0 < marks <= scales.full_marks()

  match measurement {
    :cup => {
      above_poor = distance_for(scales, marks, scales.cup_span())
      :cup_at_least(scales.poor_cup + CupPoints.units(above_poor))
    }
    :moisture => {
      slack = Percent.units(moisture_margin - distance_for(scales, marks, moisture_margin))
      :moisture_between(driest_ideal - slack, wettest_ideal + slack)
    }
    :arrival => :days_late_at_most(scales.days_late - distance_for(scales, marks, scales.days_late))
    :fit => :fit_at_least(Fit.all[distance_for(scales, marks, Int(Fit.ideal))])
  }
}

// The readings that are within her limit, if she has set one.
pub fn limit_on(wanted: Order, scales: Scales, measurement: Measurement) -> Target? {
  match measurement {
    :cup => :cup_at_least(try wanted.lowest_cup)
    :moisture => :moisture_at_most(try wanted.highest_moisture)
    :arrival =>
      :days_late_at_most((try wanted.last_arrival).day_number() - scales.needed_by.day_number())
    :fit => none
  }
}

// Narrows what `target_for` gave to the limit on the same measurement.
pub fn Target.within(self, limit: Target?) -> Target {
  match (self, limit) {
    (:cup_at_least(least), some(:cup_at_least(lowest))) => :cup_at_least(max(least, lowest))
    (:moisture_between(low, high), some(:moisture_at_most(highest))) => if highest < low {
      :out_of_reach
    } else {
      :moisture_between(low, min(high, highest))
    }
    (:days_late_at_most(days), some(:days_late_at_most(most))) =>
      :days_late_at_most(min(days, most))
    else => self
  }
}

fn distance_for(scales: Scales, marks: Marks, span: Int) -> Int {
  require 0 < marks <= scales.full_marks()
    and 0 < span <= max_span
    and scales.full_marks() % span == 0
  claim 0 < result <= span
  claim every distance: Int {
    (scales.ramp(distance, span) >= marks) == (distance >= result)
  }

  marks.ceil_div(scales.full_marks() / span)
}

pub proof fn targets_are_exact(
  yardstick: Yardstick,
  lot: Lot,
  measurement: Measurement,
  needed: Marks,
) {
  require 0 < needed <= yardstick.scales.full_marks()
  claim is_met(target_for(yardstick.scales, measurement, needed), lot.readings, yardstick.scales)
    == (yardstick.marks(lot, measurement.criterion) is some(marks) and marks >= needed)

  if lot.readings.cup is some(cup) { cup_targets_are_exact(yardstick.scales, cup, needed) }
}

proof fn cup_targets_are_exact(scales: Scales, cup: Cup, needed: Marks) {
  require 0 < needed <= scales.full_marks()
  claim target_for(scales, :cup, needed) is :cup_at_least(least)
    and (cup >= least) == (scales.taste_marks(cup) >= needed)
}
