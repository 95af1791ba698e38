// The scales that turn a reading or a cost into marks. The roaster sets their ends, and no lot has
// a say in them. That's why adding or removing a lot can't change another's score.
//
// Marks are what a lot earns on one scale, and a score is its marks, weighted and added up. Points
// are only for showing a score, as a number out of 100.
import time { Date }
import ./lot { Cup, Fit, Moisture, max_cup, min_cup }
import ./money { Cost, Trillionths, max_cost, max_trillionths, trillionths, trillionths_per_cent }

// Full marks are her cup span, in hundredths, times her days late, times this. The first two are
// there so that every reading earns whole marks, which makes a tie exact. This is there so that
// rounding the marks for cost hardly moves a ceiling.
pub const fineness = 1_000_000_000

// No scale has more steps than the widest for taste. A browser only does the sums in its quick
// numbers if the compiler knows this limit, which it loses track of if it isn't written out.
pub const max_span = 4000

claim max_span == max_cup.units - min_cup.units

const max_days_late = 365
const max_full_marks = max_span * max_days_late * fineness

pub type Marks = Int where 0 <= it <= max_full_marks

// The steepest cost scale falls by the most that full marks can be in a single cent.
const max_loss_per_trillionth = max_full_marks / trillionths_per_cent

// Cost can earn more than full marks, or less than nothing. The limit is the dearest bag's loss,
// and one more for rounding down.
const max_earned: i128 = max_trillionths * max_loss_per_trillionth + 1
pub type Earned = i128 where -max_earned <= it <= max_earned

pub type Patience = Int where 1 <= it <= max_days_late, "Enter from 1 to 365 days."

// A lot gets nothing for its arrival once it's `days_late` days after `needed_by`.
pub data Scales {
  poor_cup: Cup = 80,
  great_cup: Cup = 90,
  cheap_bag: Cost = 5,
  dear_bag: Cost = 9,
  needed_by: Date,
  days_late: Patience = 50,
}
  where poor_cup < great_cup, "A great cup has to score more than a poor one.",
    cheap_bag < dear_bag, "A cheap bag has to cost less than a dear one."

// Green coffee keeps best between these. Drier beans fade, and wetter ones can grow mold.
pub const driest_ideal: Moisture = 10
pub const wettest_ideal: Moisture = 11

// This many tenths of a percent outside the ideal, a lot gets nothing for its moisture.
pub const moisture_margin = 20

pub fn Scales.cup_span(self) -> Int { @great_cup.units - @poor_cup.units }

// The span of each reading's scale divides this.
pub fn Scales.full_marks(self) -> Marks {
  claim never panics
  claim result >= fineness and result % moisture_margin == 0
  claim result % @cup_span() == 0 and result % @days_late == 0

  @cup_span() * @days_late * fineness
}

// Rises in a straight line from nothing at 0 to full marks at `span`, and is level beyond them.
pub fn Scales.ramp(self, distance: Int, span: Int) -> Marks {
  require 0 < span <= max_span and @full_marks() % span == 0
  claim never panics
  claim result <= @full_marks()

  @full_marks() / span * distance.clamp(0, span)
}

pub fn Scales.taste_marks(self, cup: Cup) -> Marks {
  @ramp(cup.units - @poor_cup.units, @cup_span())
}

pub fn Scales.moisture_marks(self, moisture: Moisture) -> Marks {
  outside = max(driest_ideal.units - moisture.units, moisture.units - wettest_ideal.units)
  @ramp(moisture_margin - outside, moisture_margin)
}

pub fn Scales.arrival_marks(self, arrival: Date) -> Marks {
  @ramp(@days_late - (arrival.day_number() - @needed_by.day_number()), @days_late)
}

pub const last_day = Date { year: 9999, month: 12, day: 31 }

// If it doesn't, no date is late enough to get no marks, and the advice could warn of one that is.
pub fn Scales.ends_on_the_calendar(self) -> Bool {
  claim result == (@arrival_marks(last_day) == 0)

  @needed_by.day_number() + @days_late <= last_day.day_number()
}

pub fn Scales.fit_marks(self, fit: Fit) -> Marks { @ramp(Int(fit), Int(Fit.ideal)) }

// This scale runs on past both of its ends. If it stopped at nothing, a lot that was good enough
// in other ways would come first at any price, and the page would tell her to pay it.
pub fn Scales.cost_marks(self, bag: Trillionths) -> Earned {
  claim never panics

  // At worst or at best, the scale is a cent wide, and the bag is far above or below it.
  claim -max_loss_per_trillionth * bag - 1 <= result <= max_cost.units * @full_marks()

  // `fineness` is taken out of both sides, or the dearest bag would overflow.
  span = (@dear_bag - @cheap_bag).units * (trillionths_per_cent / fineness)
  ((trillionths(@dear_bag) - bag) * (@cup_span() * @days_late)).floor_div(span)
}

pub proof fn dearer_gets_no_more(scales: Scales, low: Trillionths, high: Trillionths) {
  require low <= high
  claim scales.cost_marks(high) <= scales.cost_marks(low)
}
