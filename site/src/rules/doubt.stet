// Whether anything that isn't measured yet could change which lot comes first.
import ./ceiling { ceiling_of }
import ./gaps { Gap, deciding_gaps, is_measured_further, prospect_of, takes }
import ./lot { Lot, Readings }
import ./money { Amount }
import ./ranking { comes_first, have_distinct_ids, ranked }
import ./ruling { best_moisture, meets_order }
import ./scoring { Yardstick }
import ./target { Measurement }
import ./trip { Trip }

// What could change the choice: nothing, any one of these measurements, or only several together,
// which could put one of these rivals first.
pub type Doubt = settled | any_one_of(gaps: List<Gap>) | only_together(rivals: List<Lot>)

pub fn doubt_about(trip: Trip) -> Doubt {
  spec deciding = deciding_gaps(trip.yardstick, trip.lots)
  claim match result {
    :any_one_of(listed) => listed == deciding and not listed.is_empty()
    :only_together(named) =>
      deciding.is_empty() and not named.is_empty() and have_distinct_ids(named)
    :settled => deciding.is_empty()
  }

  (yardstick, lots) = (trip.yardstick, trip.lots)
  found = deciding_gaps(yardstick, lots)
  if not found.is_empty() { return :any_one_of(found) }

  rivals = rivals_in_the_running(yardstick, lots)
  if rivals.is_empty() { :settled } else { :only_together(rivals) }
}

// The best comes first.
fn rivals_in_the_running(yardstick: Yardstick, lots: [Lot]) -> List<Lot> {
  claim every lot: Lot {
    result.has(lot)
      == (lots.has(lot)
        and lot.id != winner(yardstick, lots)
        and prospect_of(yardstick, lots, lot) != :out_of_the_running)
  }

  claim if have_distinct_ids(lots) { have_distinct_ids(result) }

  in_order = ranked(yardstick, lots)
  first = in_order.first() else return []
  in_order.filter(
    lot => lot.id != first.id and prospect_of(yardstick, lots, lot) != :out_of_the_running
  )
}

// The id of the lot that the page puts first, unless they're all ruled out.
spec fn winner(yardstick: Yardstick, lots: [Lot]) -> Int? {
  first = try ranked(yardstick, lots).first()
  if meets_order(yardstick, first) { first.id } else { none }
}

// Whether `later` is the same lots, with any number of their missing measurements taken.
spec fn is_an_outcome(later: [Lot], lots: [Lot]) -> Bool {
  later.size == lots.size and every i in 0..lots.size { is_measured_further(later[i], lots[i]) }
}

// She can buy on the strength of it. However the measurements turn out, the winner is the lot
// that's first now, or else a rival that she was told of.
pub proof fn no_winner_comes_unannounced(trip: Trip, later: [Lot]) {
  require is_an_outcome(later, trip.lots)

  spec now = winner(trip.yardstick, trip.lots)
  spec then = winner(trip.yardstick, later)
  claim if doubt_about(trip) is :settled { then == now }
  claim if doubt_about(trip) is :only_together(rivals) {
    then == now or any rival in rivals { then == rival.id }
  }

  prove have_distinct_ids(later)
  if ranked(trip.yardstick, later).first() is some(first) {
    prove later.has(first)
    if later.find(first) is some(at) {
      gaps.prospects_come_true(trip.yardstick, trip.lots, later, at)

      // A lot that's out of the running can't have won, so this one was first or was named.
      prove then == now or rivals_in_the_running(trip.yardstick, trip.lots).has(trip.lots[at])
    }
  }
}

// If she isn't sent to measure anything, no one reading of any lot changes the winner.
pub proof fn no_one_measurement_decides(
  trip: Trip,
  at: Size,
  measurement: Measurement,
  readings: Readings,
) {
  require doubt_about(trip) is not :any_one_of(_)
  require at < trip.lots.size and takes(measurement, trip.lots[at].readings, readings)

  spec later = trip.lots.with_item_at(at, Lot { ..trip.lots[at], readings })
  claim winner(trip.yardstick, later) == winner(trip.yardstick, trip.lots)

  (yardstick, lots) = (trip.yardstick, trip.lots)
  prove gaps.deciding_gap(yardstick, lots, lots[at], measurement) returns _
  prove gaps.deciding_gap(yardstick, lots, lots[at], measurement) is none
  gaps.advice_comes_true(yardstick, lots, lots[at], measurement, readings)
  measured = Lot { ..lots[at], readings }
  prove comes_first(yardstick, lots, measured, :middle)
    == comes_first(yardstick, lots, lots[at], :middle)
  prove identical(later[at], measured)
  only_the_changed_lot_can_upset(yardstick, lots, later, at)
}

proof fn only_the_changed_lot_can_upset(yardstick: Yardstick, lots: [Lot], later: [Lot], at: Size) {
  require have_distinct_ids(lots) and at < lots.size == later.size
  require later[at].id == lots[at].id and every i in 0..lots.size { i == at or later[i] == lots[i] }
  require comes_first(yardstick, lots, later[at], :middle)
    == comes_first(yardstick, lots, lots[at], :middle)
  claim winner(yardstick, later) == winner(yardstick, lots)

  prove have_distinct_ids(later)

  (was, now) = (ranked(yardstick, lots)[0], ranked(yardstick, later)[0])
  ranking.the_first_is_ranked_first(yardstick, lots, was)
  ranking.the_first_is_ranked_first(yardstick, later, now)
}

// It's no false alarm. A rival that's named comes first if all that's missing goes its way.
pub proof fn a_named_rival_could_win(trip: Trip, rival: Lot) {
  require trip.yardstick.scales.ends_on_the_calendar()
  require doubt_about(trip) is :only_together(rivals) and rivals.has(rival)

  spec at_their_worst = trip.lots.map(lot => filled_in(lot, gaps.worst_readings()))
  claim trip.lots.has(rival) and winner(trip.yardstick, trip.lots) != rival.id
  claim comes_first(
    trip.yardstick,
    at_their_worst,
    filled_in(rival, kindest_readings(trip.yardstick)),
    :middle,
  )

  prove prospect_of(trip.yardstick, trip.lots, rival) != :out_of_the_running
  prove every lot in trip.lots {
    trip.yardstick.score(lot, :worst) <= trip.yardstick.score(lot, :best)
  }

  prove comes_first(trip.yardstick, trip.lots, rival, :best)
  both_ends_can_be_reached(trip.yardstick, rival)
  prove every lot in trip.lots {
    trip.yardstick.score(filled_in(lot, gaps.worst_readings()), :middle)
      == trip.yardstick.score(lot, :worst)
  }
}

proof fn both_ends_can_be_reached(yardstick: Yardstick, lot: Lot) {
  require yardstick.scales.ends_on_the_calendar()
  claim yardstick.score(filled_in(lot, kindest_readings(yardstick)), :middle)
    == yardstick.score(lot, :best)
  claim yardstick.score(filled_in(lot, gaps.worst_readings()), :middle)
    == yardstick.score(lot, :worst)
}

// Below 9%, a lot does better to keep the half marks of not being measured.
spec fn kindest_readings(yardstick: Yardstick) -> Readings {
  best = gaps.best_readings(yardstick)
  if best_moisture(yardstick) < 9 { Readings { ..best, moisture: none } } else { best }
}

spec fn filled_in(lot: Lot, from: Readings) -> Lot {
  readings = Readings {
    cup: lot.readings.cup else from.cup,
    moisture: lot.readings.moisture else from.moisture,
    arrival: lot.readings.arrival else from.arrival,
    fit: lot.readings.fit else from.fit,
  }

  Lot { ..lot, readings }
}

// A lot that's bought within its "Sure to win up to" price wins however the measurements turn out.
pub proof fn a_sure_price_is_safe(trip: Trip, later: [Lot], at: Size, amount: Amount) {
  require is_an_outcome(later, trip.lots) and at < later.size
  require ceiling_of(trip.yardstick, trip.lots, trip.lots[at], :worst).allows(amount)
  claim comes_first(trip.yardstick, later, later[at].priced_at(amount), :middle)

  (yardstick, lots) = (trip.yardstick, trip.lots)
  prove comes_first(yardstick, lots, lots[at].priced_at(amount), :worst)
  prove every i in 0..lots.size {
    yardstick.score(later[i], :middle) <= yardstick.score(lots[i], :best)
  } by {
    scoring.measuring_stays_in_range(yardstick, lots[i], later[i].readings, :middle)
  }
}
