// The advice comes true when she takes any one missing measurement.
import ../contending { best_moisture }
import ../doubt { doubt_about, winner }
import ../gaps { Gap, deciding_gap, deciding_gaps, marks_to_win, score_without }
import ../lot { Lot }
import ../measurement { Measurement }
import ../ranking { comes_first, have_distinct_ids, ranked, score_to_win }
import ../ruling { meets_order }
import ../scoring { Outlook, Yardstick }
import ../target { is_met }
import ../trip { Trip }
import ./measuring {
  best_readings, drier_earns_under_half, half_marks_moisture, is_measured_once, with_one_reading,
  worst_readings,
}

// A gap's target is exact, and a measurement that isn't pointed out changes nothing by itself.
pub proof fn advice_comes_true(
  yardstick: Yardstick,
  lots: [Lot],
  lot: Lot,
  measurement: Measurement,
  later: Lot,
) {
  require is_measured_once(later, lot, measurement)
  claim comes_first(yardstick, lots, later, :middle)
    == match deciding_gap(yardstick, lots, lot, measurement) {
      some(gap) => is_met(gap.target, later.readings, yardstick.scales)
      none => comes_first(yardstick, lots, lot, :middle)
    }

  goal = score_to_win(yardstick, lots, lot.id, :middle)
  prove comes_first(yardstick, lots, later, :middle)
    == (meets_order(yardstick, later) and yardstick.score(later, :middle) >= goal)
  a_reading_replaces_the_assumption(yardstick, lot, measurement, later)

  // A reading earns the marks that it needs just when it meets the target.
  if marks_to_win(yardstick, lots, lot, measurement) is some(needed) {
    target.targets_are_exact(yardstick, later, measurement, needed)
  }
}

// Whatever the weights and the rivals, no reading rules out the leader unless she was sent to take
// it. Nor is any lot ruled out by a reading that meets its target.
pub proof fn no_limit_takes_her_by_surprise(
  yardstick: Yardstick,
  lots: [Lot],
  lot: Lot,
  measurement: Measurement,
  later: Lot,
) {
  require is_measured_once(later, lot, measurement)
  require not meets_order(yardstick, later)
  claim match deciding_gap(yardstick, lots, lot, measurement) {
    some(gap) => not is_met(gap.target, later.readings, yardstick.scales)
    none => not comes_first(yardstick, lots, lot, :middle)
  }
}

proof fn a_reading_replaces_the_assumption(
  yardstick: Yardstick,
  lot: Lot,
  measurement: Measurement,
  later: Lot,
) {
  require is_measured_once(later, lot, measurement)
  claim yardstick.marks(lot, measurement.criterion) is none
  claim yardstick.marks(later, measurement.criterion) is some(marks)
    and 0 <= marks <= yardstick.scales.full_marks()
    and yardstick.score(later, :middle)
      == score_without(yardstick, lot, measurement)
        + yardstick.weights.get(measurement.criterion) * marks
}

// Whether one reading would put the lot first, and another wouldn't. The one exception is a leader
// that any reading would unseat, because she allows no moisture that earns even half marks.
spec fn could_go_either_way(yardstick: Yardstick, lots: [Lot], gap: Gap) -> Bool {
  could_turn_out(yardstick, lots, gap, false)
    and if gap.target == :out_of_reach {
      comes_first(yardstick, lots, gap.lot, :middle)
        and gap.measurement == :moisture
        and yardstick.order.highest_moisture is some(highest)
        and highest < half_marks_moisture
    } else {
      could_turn_out(yardstick, lots, gap, true)
    }
}

spec fn could_turn_out(yardstick: Yardstick, lots: [Lot], gap: Gap, is_first: Bool) -> Bool {
  any later: Lot {
    is_measured_once(later, gap.lot, gap.measurement)
      and comes_first(yardstick, lots, later, :middle) == is_first
  }
}

// She's never sent to take a measurement whose outcome is already decided.
pub proof fn no_errand_is_wasted(yardstick: Yardstick, lots: [Lot]) {
  require yardstick.scales.ends_on_the_calendar()
  claim every gap in deciding_gaps(yardstick, lots) {
    could_go_either_way(yardstick, lots, gap)
  } by {
    a_gap_could_go_either_way(yardstick, lots, gap)
  }
}

proof fn a_gap_could_go_either_way(yardstick: Yardstick, lots: [Lot], gap: Gap) {
  require yardstick.scales.ends_on_the_calendar()
  require deciding_gap(yardstick, lots, gap.lot, gap.measurement) == gap
  claim could_go_either_way(yardstick, lots, gap)

  (lot, measurement) = (gap.lot, gap.measurement)
  good = with_one_reading(lot, measurement, best_readings(yardstick))
  bad = with_one_reading(lot, measurement, worst_readings())
  a_reading_replaces_the_assumption(yardstick, lot, measurement, good)
  advice_comes_true(yardstick, lots, lot, measurement, good)

  // This is where the scale has to end on the calendar.
  prove yardstick.marks(bad, measurement.criterion) == 0

  // If even the best reading is out of reach, it earns less than the half marks that it replaces.
  prove if gap.target == :out_of_reach {
    measurement == :moisture
      and comes_first(yardstick, lots, lot, :middle)
      and not comes_first(yardstick, lots, good, :middle)
  }

  prove meets_order(yardstick, good)
  prove if gap.target == :out_of_reach {
    yardstick.scales.moisture_marks(best_moisture(yardstick))
      < Outlook.middle.assumed(yardstick.scales)
  }

  // That's only so of a moisture that's drier than the one for half marks.
  drier_earns_under_half(yardstick.scales, best_moisture(yardstick))

  // So these are the two readings that the claim asks for.
  prove is_measured_once(good, lot, measurement) and is_measured_once(bad, lot, measurement)

  // The good one wins, unless it's out of reach, and the bad one doesn't.
  prove gap.target == :out_of_reach or is_met(gap.target, good.readings, yardstick.scales)
  prove not comes_first(yardstick, lots, bad, :middle)
}

// If she isn't sent to measure anything, no one reading of any lot changes the winner.
pub proof fn no_one_measurement_decides(
  trip: Trip,
  at: Size,
  measurement: Measurement,
  measured: Lot,
) {
  require doubt_about(trip) is not :any_one_of(_)
  require at < trip.lots.size and is_measured_once(measured, trip.lots[at], measurement)

  spec later = trip.lots.with_item_at(at, measured)
  claim winner(trip.yardstick, later) == winner(trip.yardstick, trip.lots)

  (yardstick, lots) = (trip.yardstick, trip.lots)
  advice_comes_true(yardstick, lots, lots[at], measurement, measured)
  only_the_changed_lot_can_upset(yardstick, lots, later, at)
}

proof fn only_the_changed_lot_can_upset(yardstick: Yardstick, lots: [Lot], later: [Lot], at: Size) {
  require have_distinct_ids(lots) and at < lots.size == later.size
  require later[at].id == lots[at].id and every i in 0..lots.size { i == at or later[i] == lots[i] }
  require comes_first(yardstick, lots, later[at], :middle)
    == comes_first(yardstick, lots, lots[at], :middle)
  claim winner(yardstick, later) == winner(yardstick, lots)

  (was, now) = (ranked(yardstick, lots)[0], ranked(yardstick, later)[0])
  ranking.the_first_is_ranked_first(yardstick, lots, was)
  ranking.the_first_is_ranked_first(yardstick, later, now)
}
