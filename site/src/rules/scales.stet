// The scales that turn a measurement into points. The roaster sets their ends, and no lot has a say
// in them. That's why adding or removing a lot can't change another's score.
import time { Date }
import ./lot { Cup, Fit, Moisture }
import ./money { Cost, Trillionths, trillionths, trillionths_per_cent }

pub const fineness = 1_000_000_000

// The limit is the full marks of the widest scales.
pub type Points = Int where 0 <= it <= 1_460_000_000_000_000

// Cost can earn more than that, or less than nothing. The limit is above the dearest bag's loss.
const max_earned: i128 = 150_000_000_000_000_000_000_000_000_000_000_000
pub type Earned = i128 where -max_earned <= it <= max_earned

pub type Patience = Int where 1 <= it <= 365, "Enter from 1 to 365 days."

// A lot gets nothing for its arrival once it's `days_late` days after `needed_by`.
pub data Scales {
  poor_cup: Cup = 80,
  great_cup: Cup = 90,
  cheap_bag: Cost = 5,
  dear_bag: Cost = 9,
  needed_by: Date,
  days_late: Patience = 50,
}
  where poor_cup < great_cup, "A great cup has to score more than a poor one.",
    cheap_bag < dear_bag, "A cheap bag has to cost less than a dear one."

// Green coffee keeps best between these. Drier beans fade, and wetter ones can grow mold.
pub const driest_ideal: Moisture = 10
pub const wettest_ideal: Moisture = 11

// This many tenths of a percent outside the ideal, a lot gets nothing for its moisture.
pub const moisture_margin = 20

pub fn Scales.cup_span(self) -> Int { @great_cup.units - @poor_cup.units }

// This is shown as 100. The span of each reading's scale divides it, so no reading's mark is
// rounded, and a tie is exact. It's this fine so that rounding the mark for cost hardly moves a
// ceiling.
pub fn Scales.full_marks(self) -> Points {
  claim never panics
  claim result >= fineness and result % moisture_margin == 0
  claim result % @cup_span() == 0 and result % @days_late == 0

  @cup_span() * @days_late * fineness
}

// Rises in a straight line from nothing at 0 to full marks at `span`, and is level beyond them.
pub fn Scales.ramp(self, distance: Int, span: Int) -> Points {
  require 0 < span <= 10_000 and @full_marks() % span == 0
  claim never panics
  claim result <= @full_marks()

  @full_marks() / span * distance.clamp(0, span)
}

pub fn Scales.taste_points(self, cup: Cup) -> Points {
  @ramp(cup.units - @poor_cup.units, @cup_span())
}

pub fn Scales.moisture_points(self, moisture: Moisture) -> Points {
  outside = max(driest_ideal.units - moisture.units, moisture.units - wettest_ideal.units)
  @ramp(moisture_margin - outside, moisture_margin)
}

pub fn Scales.arrival_points(self, arrival: Date) -> Points {
  @ramp(@days_late - (arrival.day_number() - @needed_by.day_number()), @days_late)
}

pub const last_day = Date { year: 9999, month: 12, day: 31 }

// If it doesn't, no date is late enough to get no marks, and the advice could warn of one that is.
pub fn Scales.ends_on_the_calendar(self) -> Bool {
  claim result == (@arrival_points(last_day) == 0)

  @needed_by.day_number() + @days_late <= last_day.day_number()
}

pub fn Scales.fit_points(self, fit: Fit) -> Points { @ramp(Int(fit), Int(Fit.ideal)) }

// This scale runs on past both of its ends. If it stopped at nothing, a lot that was good enough
// in other ways would come first at any price, and the page would tell her to pay it.
pub fn Scales.cost_points(self, bag: Trillionths) -> Earned {
  claim never panics
  claim -146_000 * bag - 1 <= result <= 100_000_000 * @full_marks()

  // `fineness` is taken out of both sides, or the dearest bag would overflow.
  span = (@dear_bag - @cheap_bag).units * (trillionths_per_cent / fineness)
  ((trillionths(@dear_bag) - bag) * (@cup_span() * @days_late)).floor_div(span)
}

pub proof fn dearer_gets_no_more(scales: Scales, low: Trillionths, high: Trillionths) {
  require low <= high
  claim scales.cost_points(high) <= scales.cost_points(low)
}
