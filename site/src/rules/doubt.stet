// Whether anything that isn't measured yet could change which lot comes first.
import ./ceiling { ceiling_of }
import ./gaps { Gap, deciding_gaps, is_measured_further, prospect_of, takes }
import ./lot { Lot, Readings }
import ./money { Amount }
import ./ranking { comes_first, have_distinct_ids, ranked }
import ./ruling { best_moisture, meets_order, score_within_limits, stays_in }
import ./scoring { Outlook, Yardstick }
import ./target { Measurement }
import ./trip { Trip }

// What could change the choice: nothing, any one of these measurements, or only several together,
// which could put one of these rivals first.
pub type Doubt = settled | any_one_of(gaps: List<Gap>) | only_together(rivals: List<Lot>)

pub fn doubt_about(trip: Trip) -> Doubt {
  spec deciding = deciding_gaps(trip.yardstick, trip.lots)
  claim match result {
    :any_one_of(listed) => listed == deciding and not listed.is_empty()
    :only_together(named) =>
      deciding.is_empty() and not named.is_empty() and have_distinct_ids(named)
    :settled => deciding.is_empty()
  }

  // No lot that's ruled out is in the advice.
  claim match result {
    :any_one_of(listed) => every gap in listed { meets_order(trip.yardstick, gap.lot) }
    :only_together(named) => every rival in named { meets_order(trip.yardstick, rival) }
    :settled => true
  }

  (yardstick, lots) = (trip.yardstick, trip.lots)
  found = deciding_gaps(yardstick, lots)
  if not found.is_empty() { return :any_one_of(found) }

  rivals = rivals_in_the_running(yardstick, lots)
  if rivals.is_empty() { :settled } else { :only_together(rivals) }
}

// The best comes first.
fn rivals_in_the_running(yardstick: Yardstick, lots: [Lot]) -> List<Lot> {
  claim every lot: Lot {
    result.has(lot)
      == (lots.has(lot)
        and lot.id != winner(yardstick, lots)
        and prospect_of(yardstick, lots, lot) != :out_of_the_running)
  }

  claim if have_distinct_ids(lots) { have_distinct_ids(result) }

  in_order = ranked(yardstick, lots)
  first = in_order.first() else return []
  in_order.filter(
    lot => lot.id != first.id and prospect_of(yardstick, lots, lot) != :out_of_the_running
  )
}

// The id of the lot that the page puts first, unless they're all ruled out.
spec fn winner(yardstick: Yardstick, lots: [Lot]) -> Int? {
  first = try ranked(yardstick, lots).first()
  if meets_order(yardstick, first) { first.id } else { none }
}

// Whether `later` is the same lots, with any number of their missing measurements taken.
spec fn is_an_outcome(later: [Lot], lots: [Lot]) -> Bool {
  later.size == lots.size and every i in 0..lots.size { is_measured_further(later[i], lots[i]) }
}

// She can buy on the strength of it. However the measurements turn out, the winner is the lot
// that's first now, or else a rival that she was told of.
pub proof fn no_winner_comes_unannounced(trip: Trip, later: [Lot]) {
  require is_an_outcome(later, trip.lots)

  spec now = winner(trip.yardstick, trip.lots)
  spec then = winner(trip.yardstick, later)
  claim if doubt_about(trip) is :settled { then == now }
  claim if doubt_about(trip) is :only_together(rivals) {
    then == now or any rival in rivals { then == rival.id }
  }

  if doubt_about(trip) is :any_one_of(_) { return }

  // Nothing that's missing can rule out the leader, or it would be advised. So there's a winner.
  if ranked(trip.yardstick, trip.lots).first() is some(leader)
      and meets_order(trip.yardstick, leader) {
    prove trip.lots.has(leader)
    ranking.the_first_is_ranked_first(trip.yardstick, trip.lots, leader)
    an_unquestioned_leader_stays_in(trip.yardstick, trip.lots, leader)
    if trip.lots.find(leader) is some(at) {
      ruling.outlooks_come_true(trip.yardstick, trip.lots[at], later[at])
      prove meets_order(trip.yardstick, later[at]) and ranked(trip.yardstick, later).has(later[at])
    }

    prove then is not none
  }

  if ranked(trip.yardstick, later).first() is some(first) and meets_order(trip.yardstick, first) {
    if later.find(first) is some(at) {
      gaps.prospects_come_true(trip.yardstick, trip.lots, later, at)

      // A lot that's out of the running can't have won, so this one was first or was named.
      prove then == now or rivals_in_the_running(trip.yardstick, trip.lots).has(trip.lots[at])
    }
  }
}

proof fn an_unquestioned_leader_stays_in(yardstick: Yardstick, lots: [Lot], leader: Lot) {
  require lots.has(leader) and comes_first(yardstick, lots, leader, :middle)
  require deciding_gaps(yardstick, lots).is_empty()
  claim stays_in(yardstick, leader, :worst)

  // Each of these would be advised if it could rule the leader out.
  prove gaps.deciding_gap(yardstick, lots, leader, :cup) is none
    and gaps.deciding_gap(yardstick, lots, leader, :moisture) is none
    and gaps.deciding_gap(yardstick, lots, leader, :arrival) is none
}

// If she isn't sent to measure anything, no one reading of any lot changes the winner.
pub proof fn no_one_measurement_decides(
  trip: Trip,
  at: Size,
  measurement: Measurement,
  readings: Readings,
) {
  require doubt_about(trip) is not :any_one_of(_)
  require at < trip.lots.size and takes(measurement, trip.lots[at].readings, readings)

  spec later = trip.lots.with_item_at(at, Lot { ..trip.lots[at], readings })
  claim winner(trip.yardstick, later) == winner(trip.yardstick, trip.lots)

  (yardstick, lots) = (trip.yardstick, trip.lots)
  gaps.advice_comes_true(yardstick, lots, lots[at], measurement, readings)
  only_the_changed_lot_can_upset(yardstick, lots, later, at)
}

proof fn only_the_changed_lot_can_upset(yardstick: Yardstick, lots: [Lot], later: [Lot], at: Size) {
  require have_distinct_ids(lots) and at < lots.size == later.size
  require later[at].id == lots[at].id and every i in 0..lots.size { i == at or later[i] == lots[i] }
  require comes_first(yardstick, lots, later[at], :middle)
    == comes_first(yardstick, lots, lots[at], :middle)
  claim winner(yardstick, later) == winner(yardstick, lots)

  (was, now) = (ranked(yardstick, lots)[0], ranked(yardstick, later)[0])
  ranking.the_first_is_ranked_first(yardstick, lots, was)
  ranking.the_first_is_ranked_first(yardstick, later, now)
}

// It's no false alarm. A rival that's named comes first if all that's missing goes its way.
pub proof fn a_named_rival_could_win(trip: Trip, rival: Lot) {
  require trip.yardstick.scales.ends_on_the_calendar()
  require doubt_about(trip) is :only_together(rivals) and rivals.has(rival)

  spec at_their_worst = trip.lots.map(lot => filled_in(lot, gaps.worst_readings()))
  claim trip.lots.has(rival) and winner(trip.yardstick, trip.lots) != rival.id
  claim comes_first(
    trip.yardstick,
    at_their_worst,
    filled_in(rival, kindest_readings(trip.yardstick)),
    :middle,
  )

  prove prospect_of(trip.yardstick, trip.lots, rival) != :out_of_the_running
  prove every lot in trip.lots {
    trip.yardstick.score(lot, :worst) <= score_within_limits(trip.yardstick, lot, :best)
  }

  prove comes_first(trip.yardstick, trip.lots, rival, :best)
  both_ends_can_be_reached(trip.yardstick, rival)
  prove every lot in trip.lots {
    trip.yardstick.score(filled_in(lot, gaps.worst_readings()), :middle)
        == trip.yardstick.score(lot, :worst)
      and meets_order(trip.yardstick, filled_in(lot, gaps.worst_readings()))
        == stays_in(trip.yardstick, lot, :worst)
  } by {
    both_ends_can_be_reached(trip.yardstick, lot)
  }
}

proof fn both_ends_can_be_reached(yardstick: Yardstick, lot: Lot) {
  require yardstick.scales.ends_on_the_calendar()
  claim yardstick.score(filled_in(lot, kindest_readings(yardstick)), :middle)
    == score_within_limits(yardstick, lot, :best)
  claim yardstick.score(filled_in(lot, gaps.worst_readings()), :middle)
    == yardstick.score(lot, :worst)
  claim meets_order(yardstick, filled_in(lot, kindest_readings(yardstick)))
    == stays_in(yardstick, lot, :best)
  claim meets_order(yardstick, filled_in(lot, gaps.worst_readings()))
    == stays_in(yardstick, lot, :worst)

  prove yardstick.scales.taste_points(100) == yardstick.scales.full_marks()
  prove yardstick.scales.fit_points(:ideal) == yardstick.scales.full_marks()
  prove gaps.best_readings(yardstick).arrival is some(day)
    and yardstick.scales.arrival_points(day) == yardstick.scales.full_marks()
  prove (best_moisture(yardstick) < 9)
    == (yardstick.scales.moisture_points(best_moisture(yardstick))
      < Outlook.middle.assumed(yardstick.scales))
}

// Below 9%, a lot does better to keep the half marks of not being measured.
spec fn kindest_readings(yardstick: Yardstick) -> Readings {
  best = gaps.best_readings(yardstick)
  if best_moisture(yardstick) < 9 { Readings { ..best, moisture: none } } else { best }
}

spec fn filled_in(lot: Lot, from: Readings) -> Lot {
  readings = Readings {
    cup: lot.readings.cup else from.cup,
    moisture: lot.readings.moisture else from.moisture,
    arrival: lot.readings.arrival else from.arrival,
    fit: lot.readings.fit else from.fit,
  }

  Lot { ..lot, readings }
}

// A lot that's bought within its "Sure to win up to" price wins however the measurements turn out.
pub proof fn a_sure_price_is_safe(trip: Trip, later: [Lot], at: Size, amount: Amount) {
  require is_an_outcome(later, trip.lots) and at < later.size
  require ceiling_of(trip.yardstick, trip.lots, trip.lots[at], :worst).allows(amount)
  claim comes_first(trip.yardstick, later, later[at].priced_at(amount), :middle)

  (yardstick, lots) = (trip.yardstick, trip.lots)
  prove every i in 0..lots.size { ruling.falls_between_outlooks(yardstick, lots[i], later[i]) }

  ruling.outlooks_come_true(yardstick, lots[at].priced_at(amount), later[at].priced_at(amount))
}

// Take two sets of lots that only differ in those that are ruled out. Any lot has the same ceilings
// and the same advice among both.
pub proof fn a_ruled_out_lot_moves_nothing(
  yardstick: Yardstick,
  lots: [Lot],
  others: [Lot],
  lot: Lot,
  outlook: Outlook,
  measurement: Measurement,
) {
  require every rival in lots { others.has(rival) or not meets_order(yardstick, rival) }
  require every rival in others { lots.has(rival) or not meets_order(yardstick, rival) }
  claim ceiling_of(yardstick, lots, lot, outlook) == ceiling_of(yardstick, others, lot, outlook)
  claim gaps.deciding_gap(yardstick, lots, lot, measurement)
    == gaps.deciding_gap(yardstick, others, lot, measurement)
  claim prospect_of(yardstick, lots, lot) == prospect_of(yardstick, others, lot)

  prove every theirs: Outlook {
    ranking.score_to_win(yardstick, lots, lot.id, theirs)
      == ranking.score_to_win(yardstick, others, lot.id, theirs)
  } by {
    // Neither bar is above the other.
    ranking.only_contenders_raise_the_bar(yardstick, lots, others, lot.id, theirs)
    ranking.only_contenders_raise_the_bar(yardstick, others, lots, lot.id, theirs)
  }
}
