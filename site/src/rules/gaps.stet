// Which missing measurements could each change the roaster's choice by itself. What that advice
// promises is proved in proofs/one_measurement.stet.
import ./lot { Lot }
import ./measurement { Measurement, is_missing }
import ./ranking { have_distinct_ids, is_in_front, score_to_win }
import ./ruling { meets_order }
import ./scales { Marks }
import ./scoring { Outlook, Yardstick }
import ./target { Target, limit_on, target_for }

// A missing measurement that could change the choice by itself. The lot comes first if the reading
// meets `target`, and not otherwise. `upset` is how much of the scale would change the choice,
// going by the scores. One that could rule out the leader counts as the whole scale.
pub data Gap { lot: Lot, measurement: Measurement, target: Target, upset: Marks }

pub fn deciding_gap(yardstick: Yardstick, lots: [Lot], lot: Lot, measurement: Measurement) -> Gap? {
  claim never panics
  claim terminates
  claim if result is some(gap) {
    gap.lot == lot and gap.measurement == measurement and is_missing(measurement, lot.readings)
  }

  claim if not meets_order(yardstick, lot) { result is none }

  if yardstick.marks(lot, measurement.criterion) is not none { return none }
  if not meets_order(yardstick, lot) { return none }

  limit = limit_on(yardstick.order, yardstick.scales, measurement)
  threatens_leader = yardstick.order.could_refuse(lot.readings, measurement)
    and is_in_front(yardstick, lots, lot, :middle)
  needed = marks_to_win(yardstick, lots, lot, measurement)
  target = match needed {
    some(marks) => target_for(yardstick.scales, measurement, marks).within(limit)
    none => try limit
  }

  full_marks = yardstick.scales.full_marks()
  if threatens_leader { return Gap { lot, measurement, target, upset: full_marks } }
  if target == :out_of_reach { return none }
  needed.map(marks => Gap { lot, measurement, target, upset: min(marks, full_marks - marks) })
}

internal fn marks_to_win(
  yardstick: Yardstick,
  lots: [Lot],
  lot: Lot,
  measurement: Measurement,
) -> Marks? {
  goal = score_to_win(yardstick, lots, lot.id, :middle)
  weight = yardstick.weights.get(measurement.criterion)
  marks_to_reach(
    goal,
    score_without(yardstick, lot, measurement),
    weight,
    yardstick.scales.full_marks(),
  )
}

// The lot's score if a missing measurement earned nothing.
internal fn score_without(yardstick: Yardstick, lot: Lot, measurement: Measurement) -> i128 {
  yardstick.score(lot, :middle)
    - yardstick.weights.get(measurement.criterion) * Outlook.middle.assumed(yardstick.scales)
}

// This is none if the goal is reached with no marks at all, or is missed even with full marks.
fn marks_to_reach(goal: i128, without: i128, weight: scoring.Weight, full_marks: Marks) -> Marks? {
  claim (result is none) == (goal <= without or goal > without + weight * full_marks)
  claim if result is some(needed) {
    0 < needed <= full_marks
      and every marks: Marks { (marks >= needed) == (without + weight * marks >= goal) }
  }

  if goal <= without or goal > without + weight * full_marks { return none }
  Int(goal - without).ceil_div(weight)
}

// The gap with the most room for an upset comes first, and in a tie, that of the better lot.
pub fn deciding_gaps(yardstick: Yardstick, lots: [Lot]) -> List<Gap> {
  claim every lot in lots {
    every measurement: Measurement {
      if deciding_gap(yardstick, lots, lot, measurement) is some(gap) { result.has(gap) }
    }
  }

  // All that's listed is missing from one of these lots, and is listed once.
  claim every gap in result {
    lots.has(gap.lot)
      and is_missing(gap.measurement, gap.lot.readings)
      and deciding_gap(yardstick, lots, gap.lot, gap.measurement) == gap
  }

  claim if have_distinct_ids(lots) { result.all_distinct(gap => (gap.lot.id, gap.measurement)) }

  var gaps = List<Gap>()
  for at, lot in lots {
    invariant every gap in gaps { lots[..at].has(gap.lot) }

    // Nothing is listed but what `deciding_gap` found.
    invariant every gap in gaps {
      deciding_gap(yardstick, lots, gap.lot, gap.measurement) == gap
    }

    gaps.append(gaps_of(yardstick, lots, lot))
  }

  gaps.sorted_by(gap => (-gap.upset, -yardstick.score(gap.lot, :middle), gap.lot.id))
}

fn gaps_of(yardstick: Yardstick, lots: [Lot], lot: Lot) -> List<Gap> {
  claim every measurement: Measurement {
    if deciding_gap(yardstick, lots, lot, measurement) is some(gap) { result.has(gap) }
  }

  claim every gap in result {
    gap.lot == lot and deciding_gap(yardstick, lots, lot, gap.measurement) == gap
  }

  claim result.all_distinct(gap => gap.measurement)

  Measurement.all.filter_map(it => deciding_gap(yardstick, lots, lot, it))
}
