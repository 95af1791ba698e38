// Which missing measurements could change the roaster's choice.
import ./lot { Lot, Readings }
import ./proofs/measuring {
  are_measured_further, best_readings, half_marks_moisture, is_measured_once, with_one_reading,
  worst_readings,
}
import ./proofs/ranges { falls_between_outlooks, outlooks_come_true }
import ./ranking { comes_first, have_distinct_ids, score_to_win }
import ./ruling { meets_order, score_within_limits, stays_in }
import ./scales { Points }
import ./scoring { Outlook, Yardstick }
import ./target { Measurement, Target, is_met, limit_on, target_for }

// What could become of a lot, once everything about every lot has been measured.
pub type Prospect = sure_to_win | in_the_running | out_of_the_running

pub fn prospect_of(yardstick: Yardstick, lots: [Lot], lot: Lot) -> Prospect {
  claim (result == :sure_to_win) == comes_first(yardstick, lots, lot, :worst)
  claim if result != :sure_to_win {
    (result == :in_the_running) == comes_first(yardstick, lots, lot, :best)
  }

  if is_in_front(yardstick, lots, lot, :worst) {
    :sure_to_win
  } else if is_in_front(yardstick, lots, lot, :best) {
    :in_the_running
  } else {
    :out_of_the_running
  }
}

fn is_in_front(yardstick: Yardstick, lots: [Lot], lot: Lot, outlook: Outlook) -> Bool {
  claim never panics
  claim terminates
  claim result == comes_first(yardstick, lots, lot, outlook)

  stays_in(yardstick, lot, outlook)
    and score_within_limits(yardstick, lot, outlook)
      >= score_to_win(yardstick, lots, lot.id, outlook.opposite)
}

// A missing measurement that could change the choice by itself. The lot comes first if the reading
// meets `target`, and not otherwise. `upset` is how much of the scale would change the choice,
// going by the scores. One that could rule out the leader counts as the whole scale.
pub data Gap { lot: Lot, measurement: Measurement, target: Target, upset: Points }

pub fn deciding_gap(yardstick: Yardstick, lots: [Lot], lot: Lot, measurement: Measurement) -> Gap? {
  claim never panics
  claim terminates
  claim if result is some(gap) {
    gap.lot == lot and gap.measurement == measurement and is_missing(measurement, lot.readings)
  }

  claim if not meets_order(yardstick, lot) { result is none }

  if yardstick.points(lot, measurement.criterion) is not none { return none }
  if not meets_order(yardstick, lot) { return none }

  limit = limit_on(yardstick.order, yardstick.scales, measurement)
  threatens_leader = yardstick.order.could_refuse(lot.readings, measurement)
    and is_in_front(yardstick, lots, lot, :middle)
  needed = points_to_win(yardstick, lots, lot, measurement)
  target = match needed {
    some(points) => target_for(yardstick.scales, measurement, points).within(limit)
    none => try limit
  }

  full_marks = yardstick.scales.full_marks()
  if threatens_leader { return Gap { lot, measurement, target, upset: full_marks } }
  if target == :out_of_reach { return none }
  needed.map(points => Gap { lot, measurement, target, upset: min(points, full_marks - points) })
}

fn points_to_win(yardstick: Yardstick, lots: [Lot], lot: Lot, measurement: Measurement) -> Points? {
  goal = score_to_win(yardstick, lots, lot.id, :middle)
  weight = yardstick.weights.get(measurement.criterion)
  points_to_reach(
    goal,
    score_without(yardstick, lot, measurement),
    weight,
    yardstick.scales.full_marks(),
  )
}

// The lot's score if a missing measurement earned nothing.
fn score_without(yardstick: Yardstick, lot: Lot, measurement: Measurement) -> i128 {
  yardstick.score(lot, :middle)
    - yardstick.weights.get(measurement.criterion) * Outlook.middle.assumed(yardstick.scales)
}

// This is none if the goal is reached with no points at all, or is missed even with full marks.
fn points_to_reach(
  goal: i128,
  without: i128,
  weight: scoring.Weight,
  full_marks: Points,
) -> Points? {
  claim (result is none) == (goal <= without or goal > without + weight * full_marks)
  claim if result is some(needed) {
    0 < needed <= full_marks
      and every points: Points { (points >= needed) == (without + weight * points >= goal) }
  }

  if goal <= without or goal > without + weight * full_marks { return none }
  Int(goal - without).ceil_div(weight)
}

// The gap with the most room for an upset comes first, and in a tie, that of the better lot.
pub fn deciding_gaps(yardstick: Yardstick, lots: [Lot]) -> List<Gap> {
  claim every lot in lots {
    every measurement: Measurement {
      if deciding_gap(yardstick, lots, lot, measurement) is some(gap) { result.has(gap) }
    }
  }

  // All that's listed is missing from one of these lots, and is listed once.
  claim every gap in result {
    lots.has(gap.lot)
      and is_missing(gap.measurement, gap.lot.readings)
      and deciding_gap(yardstick, lots, gap.lot, gap.measurement) == gap
  }

  claim if have_distinct_ids(lots) { result.all_distinct(gap => (gap.lot.id, gap.measurement)) }
  claim every gap in result {
    if yardstick.scales.ends_on_the_calendar() { could_go_either_way(yardstick, lots, gap) }
  } by {
    no_errand_is_wasted(yardstick, lots, gap)
  }

  var gaps = List<Gap>()
  for at, lot in lots {
    invariant every gap in gaps { lots[..at].has(gap.lot) }

    // Nothing is listed but what `deciding_gap` found.
    invariant every gap in gaps {
      deciding_gap(yardstick, lots, gap.lot, gap.measurement) == gap
    }

    gaps.append(gaps_of(yardstick, lots, lot))
  }

  gaps.sorted_by(gap => (-gap.upset, -yardstick.score(gap.lot, :middle), gap.lot.id))
}

fn gaps_of(yardstick: Yardstick, lots: [Lot], lot: Lot) -> List<Gap> {
  claim every measurement: Measurement {
    if deciding_gap(yardstick, lots, lot, measurement) is some(gap) { result.has(gap) }
  }

  claim every gap in result {
    gap.lot == lot and deciding_gap(yardstick, lots, lot, gap.measurement) == gap
  }

  claim result.all_distinct(gap => gap.measurement)

  Measurement.all.filter_map(it => deciding_gap(yardstick, lots, lot, it))
}

spec fn is_missing(measurement: Measurement, readings: Readings) -> Bool {
  match measurement {
    :cup => readings.cup is none
    :moisture => readings.moisture is none
    :arrival => readings.arrival is none
    :fit => readings.fit is none
  }
}

// A gap's target is exact, and a measurement that isn't pointed out changes nothing by itself.
pub proof fn advice_comes_true(
  yardstick: Yardstick,
  lots: [Lot],
  lot: Lot,
  measurement: Measurement,
  later: Lot,
) {
  require is_measured_once(later, lot, measurement)
  claim comes_first(yardstick, lots, later, :middle)
    == match deciding_gap(yardstick, lots, lot, measurement) {
      some(gap) => is_met(gap.target, later.readings, yardstick.scales)
      none => comes_first(yardstick, lots, lot, :middle)
    }

  goal = score_to_win(yardstick, lots, lot.id, :middle)
  prove comes_first(yardstick, lots, lot, :middle)
    == (meets_order(yardstick, lot) and yardstick.score(lot, :middle) >= goal)
  prove comes_first(yardstick, lots, later, :middle)
    == (meets_order(yardstick, later) and yardstick.score(later, :middle) >= goal)
  a_reading_replaces_the_assumption(yardstick, lot, measurement, later)

  // A reading earns the points that it needs just when it meets the target.
  if points_to_win(yardstick, lots, lot, measurement) is some(needed) {
    target.targets_are_exact(yardstick, later, measurement, needed)
  }
}

// Whatever the weights and the rivals, no reading rules out the leader unless she was sent to take
// it. Nor is any lot ruled out by a reading that meets its target.
pub proof fn no_limit_takes_her_by_surprise(
  yardstick: Yardstick,
  lots: [Lot],
  lot: Lot,
  measurement: Measurement,
  later: Lot,
) {
  require is_measured_once(later, lot, measurement)
  require not meets_order(yardstick, later)
  claim match deciding_gap(yardstick, lots, lot, measurement) {
    some(gap) => not is_met(gap.target, later.readings, yardstick.scales)
    none => not comes_first(yardstick, lots, lot, :middle)
  }
}

proof fn a_reading_replaces_the_assumption(
  yardstick: Yardstick,
  lot: Lot,
  measurement: Measurement,
  later: Lot,
) {
  require is_measured_once(later, lot, measurement)
  claim yardstick.points(lot, measurement.criterion) is none
  claim yardstick.points(later, measurement.criterion) is some(points)
    and 0 <= points <= yardstick.scales.full_marks()
    and yardstick.score(later, :middle)
      == score_without(yardstick, lot, measurement)
        + yardstick.weights.get(measurement.criterion) * points
}

// Whether one reading would put the lot first, and another wouldn't. The one exception is a leader
// that any reading would unseat, because she allows no moisture that earns even half marks.
spec fn could_go_either_way(yardstick: Yardstick, lots: [Lot], gap: Gap) -> Bool {
  could_turn_out(yardstick, lots, gap, false)
    and if gap.target == :out_of_reach {
      comes_first(yardstick, lots, gap.lot, :middle)
        and gap.measurement == :moisture
        and yardstick.order.highest_moisture is some(highest)
        and highest < half_marks_moisture
    } else {
      could_turn_out(yardstick, lots, gap, true)
    }
}

spec fn could_turn_out(yardstick: Yardstick, lots: [Lot], gap: Gap, is_first: Bool) -> Bool {
  any later: Lot {
    is_measured_once(later, gap.lot, gap.measurement)
      and comes_first(yardstick, lots, later, :middle) == is_first
  }
}

// She's never sent to take a measurement whose outcome is already decided.
pub proof fn no_errand_is_wasted(yardstick: Yardstick, lots: [Lot], gap: Gap) {
  require yardstick.scales.ends_on_the_calendar()
  require deciding_gap(yardstick, lots, gap.lot, gap.measurement) == gap
  claim could_go_either_way(yardstick, lots, gap)

  (lot, measurement) = (gap.lot, gap.measurement)
  good = with_one_reading(lot, measurement, best_readings(yardstick))
  bad = with_one_reading(lot, measurement, worst_readings())
  a_reading_replaces_the_assumption(yardstick, lot, measurement, good)
  a_reading_replaces_the_assumption(yardstick, lot, measurement, bad)
  advice_comes_true(yardstick, lots, lot, measurement, good)

  // This is where the scale has to end on the calendar.
  prove yardstick.points(bad, measurement.criterion) == 0

  // So these are the two readings that the claim asks for.
  prove gap.target == :out_of_reach or is_met(gap.target, good.readings, yardstick.scales)
  prove not comes_first(yardstick, lots, bad, :middle)
}

// However many measurements are taken, a sure lot wins, and one that's out of the running doesn't.
pub proof fn prospects_come_true(yardstick: Yardstick, lots: [Lot], later: [Lot], at: Size) {
  require are_measured_further(later, lots) and at < lots.size

  spec wins = comes_first(yardstick, later, later[at], :middle)
  claim if prospect_of(yardstick, lots, lots[at]) == :sure_to_win { wins }
  claim if prospect_of(yardstick, lots, lots[at]) == :out_of_the_running { not wins }

  prove every i in 0..lots.size { falls_between_outlooks(yardstick, lots[i], later[i]) } by {
    outlooks_come_true(yardstick, lots[i], later[i])
  }
}
