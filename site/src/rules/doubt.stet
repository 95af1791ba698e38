// Whether anything that isn't measured yet could change which lot comes first.
import ./ceiling { ceiling_of }
import ./gaps { Gap, deciding_gaps, prospect_of }
import ./lot { Lot }
import ./money { Amount }
import ./proofs/measuring { are_measured_further, at_its_best, at_its_worst, is_measured_once }
import ./proofs/ranges { both_ends_can_be_reached, falls_between_outlooks, outlooks_come_true }
import ./ranking { comes_first, have_distinct_ids, ranked }
import ./ruling { meets_order, score_within_limits, stays_in }
import ./scoring { Outlook, Yardstick }
import ./target { Measurement }
import ./trip { Trip }

// What could change the choice: nothing, any one of these measurements, or only several together,
// which could put one of these rivals first.
pub type Doubt = settled | any_one_of(gaps: List<Gap>) | only_together(rivals: List<Lot>)

pub fn doubt_about(trip: Trip) -> Doubt {
  spec deciding = deciding_gaps(trip.yardstick, trip.lots)
  claim match result {
    :any_one_of(listed) => listed == deciding and not listed.is_empty()
    :only_together(named) =>
      deciding.is_empty() and not named.is_empty() and have_distinct_ids(named)
    :settled => deciding.is_empty()
  }

  // No lot that's ruled out is in the advice.
  claim match result {
    :any_one_of(listed) => every gap in listed { meets_order(trip.yardstick, gap.lot) }
    :only_together(named) => every rival in named { meets_order(trip.yardstick, rival) }
    :settled => true
  }

  (yardstick, lots) = (trip.yardstick, trip.lots)
  found = deciding_gaps(yardstick, lots)
  if not found.is_empty() { return :any_one_of(found) }

  rivals = rivals_in_the_running(yardstick, lots)
  if rivals.is_empty() { :settled } else { :only_together(rivals) }
}

// The best comes first.
fn rivals_in_the_running(yardstick: Yardstick, lots: [Lot]) -> List<Lot> {
  claim every lot: Lot {
    result.has(lot)
      == (lots.has(lot)
        and lot.id != winner(yardstick, lots)
        and prospect_of(yardstick, lots, lot) != :out_of_the_running)
  }

  claim if have_distinct_ids(lots) { have_distinct_ids(result) }

  in_order = ranked(yardstick, lots)
  first = in_order.first() else return []
  in_order.filter(
    lot => lot.id != first.id and prospect_of(yardstick, lots, lot) != :out_of_the_running
  )
}

// The id of the lot that the page puts first, unless they're all ruled out.
spec fn winner(yardstick: Yardstick, lots: [Lot]) -> Int? {
  first = try ranked(yardstick, lots).first()
  if meets_order(yardstick, first) { first.id } else { none }
}

// She can buy on the strength of it. However the measurements turn out, the winner is the lot
// that's first now, or else a rival that she was told of.
pub proof fn no_winner_comes_unannounced(trip: Trip, later: [Lot]) {
  require are_measured_further(later, trip.lots)

  spec now = winner(trip.yardstick, trip.lots)
  spec then = winner(trip.yardstick, later)
  claim if doubt_about(trip) is :settled { then == now }
  claim if doubt_about(trip) is :only_together(rivals) {
    then == now or any rival in rivals { then == rival.id }
  }

  if doubt_about(trip) is :any_one_of(_) { return }

  // Nothing that's missing can rule out the leader, or it would be advised. So there's a winner.
  if ranked(trip.yardstick, trip.lots).first() is some(leader)
      and meets_order(trip.yardstick, leader) {
    prove trip.lots.has(leader)
    ranking.the_first_is_ranked_first(trip.yardstick, trip.lots, leader)
    an_unquestioned_leader_stays_in(trip.yardstick, trip.lots, leader)
    if trip.lots.find(leader) is some(at) {
      outlooks_come_true(trip.yardstick, trip.lots[at], later[at])
      prove meets_order(trip.yardstick, later[at]) and ranked(trip.yardstick, later).has(later[at])
    }

    prove then is not none
  }

  if ranked(trip.yardstick, later).first() is some(first) and meets_order(trip.yardstick, first) {
    if later.find(first) is some(at) {
      gaps.prospects_come_true(trip.yardstick, trip.lots, later, at)

      // A lot that's out of the running can't have won, so this one was first or was named.
      prove then == now or rivals_in_the_running(trip.yardstick, trip.lots).has(trip.lots[at])
    }
  }
}

proof fn an_unquestioned_leader_stays_in(yardstick: Yardstick, lots: [Lot], leader: Lot) {
  require lots.has(leader) and comes_first(yardstick, lots, leader, :middle)
  require deciding_gaps(yardstick, lots).is_empty()
  claim stays_in(yardstick, leader, :worst)

  // Each of these would be advised if it could rule the leader out.
  prove gaps.deciding_gap(yardstick, lots, leader, :cup) is none
    and gaps.deciding_gap(yardstick, lots, leader, :moisture) is none
    and gaps.deciding_gap(yardstick, lots, leader, :arrival) is none
}

// If she isn't sent to measure anything, no one reading of any lot changes the winner.
pub proof fn no_one_measurement_decides(
  trip: Trip,
  at: Size,
  measurement: Measurement,
  measured: Lot,
) {
  require doubt_about(trip) is not :any_one_of(_)
  require at < trip.lots.size and is_measured_once(measured, trip.lots[at], measurement)

  spec later = trip.lots.with_item_at(at, measured)
  claim winner(trip.yardstick, later) == winner(trip.yardstick, trip.lots)

  (yardstick, lots) = (trip.yardstick, trip.lots)
  gaps.advice_comes_true(yardstick, lots, lots[at], measurement, measured)
  only_the_changed_lot_can_upset(yardstick, lots, later, at)
}

proof fn only_the_changed_lot_can_upset(yardstick: Yardstick, lots: [Lot], later: [Lot], at: Size) {
  require have_distinct_ids(lots) and at < lots.size == later.size
  require later[at].id == lots[at].id and every i in 0..lots.size { i == at or later[i] == lots[i] }
  require comes_first(yardstick, lots, later[at], :middle)
    == comes_first(yardstick, lots, lots[at], :middle)
  claim winner(yardstick, later) == winner(yardstick, lots)

  (was, now) = (ranked(yardstick, lots)[0], ranked(yardstick, later)[0])
  ranking.the_first_is_ranked_first(yardstick, lots, was)
  ranking.the_first_is_ranked_first(yardstick, later, now)
}

// It's no false alarm. A rival that's named comes first if all that's missing goes its way.
pub proof fn a_named_rival_could_win(trip: Trip, rival: Lot) {
  require trip.yardstick.scales.ends_on_the_calendar()
  require doubt_about(trip) is :only_together(rivals) and rivals.has(rival)

  spec at_their_worst = trip.lots.map(lot => at_its_worst(lot))
  claim trip.lots.has(rival) and winner(trip.yardstick, trip.lots) != rival.id
  claim comes_first(trip.yardstick, at_their_worst, at_its_best(trip.yardstick, rival), :middle)

  prove prospect_of(trip.yardstick, trip.lots, rival) != :out_of_the_running
  prove every lot in trip.lots {
    trip.yardstick.score(lot, :worst) <= score_within_limits(trip.yardstick, lot, :best)
  }

  prove comes_first(trip.yardstick, trip.lots, rival, :best)
  both_ends_can_be_reached(trip.yardstick, rival)
  prove every lot in trip.lots {
    trip.yardstick.score(at_its_worst(lot), :middle) == trip.yardstick.score(lot, :worst)
      and meets_order(trip.yardstick, at_its_worst(lot)) == stays_in(trip.yardstick, lot, :worst)
  } by {
    both_ends_can_be_reached(trip.yardstick, lot)
  }
}

// A lot that's bought within its "Sure to win up to" price wins however the measurements turn out.
pub proof fn a_sure_price_is_safe(trip: Trip, later: [Lot], at: Size, amount: Amount) {
  require are_measured_further(later, trip.lots) and at < later.size
  require ceiling_of(trip.yardstick, trip.lots, trip.lots[at], :worst).allows(amount)
  claim comes_first(trip.yardstick, later, later[at].priced_at(amount), :middle)

  (yardstick, lots) = (trip.yardstick, trip.lots)
  prove every i in 0..lots.size { falls_between_outlooks(yardstick, lots[i], later[i]) }

  outlooks_come_true(yardstick, lots[at].priced_at(amount), later[at].priced_at(amount))
}

// Take two sets of lots that only differ in those that are ruled out. Any lot has the same ceilings
// and the same advice among both.
pub proof fn a_ruled_out_lot_moves_nothing(
  yardstick: Yardstick,
  lots: [Lot],
  others: [Lot],
  lot: Lot,
  outlook: Outlook,
  measurement: Measurement,
) {
  require every rival in lots { others.has(rival) or not meets_order(yardstick, rival) }
  require every rival in others { lots.has(rival) or not meets_order(yardstick, rival) }
  claim ceiling_of(yardstick, lots, lot, outlook) == ceiling_of(yardstick, others, lot, outlook)
  claim gaps.deciding_gap(yardstick, lots, lot, measurement)
    == gaps.deciding_gap(yardstick, others, lot, measurement)
  claim prospect_of(yardstick, lots, lot) == prospect_of(yardstick, others, lot)

  prove every theirs: Outlook {
    ranking.score_to_win(yardstick, lots, lot.id, theirs)
      == ranking.score_to_win(yardstick, others, lot.id, theirs)
  } by {
    // Neither bar is above the other.
    ranking.only_contenders_raise_the_bar(yardstick, lots, others, lot.id, theirs)
    ranking.only_contenders_raise_the_bar(yardstick, others, lots, lot.id, theirs)
  }
}
