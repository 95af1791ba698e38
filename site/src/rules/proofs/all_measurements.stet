// The advice and "Sure to win" come true, however many measurements she takes.
import ../ceiling { ceiling_of }
import ../contending { score_within_limits, stays_in }
import ../doubt { doubt_about, rivals_in_the_running, winner }
import ../gaps { deciding_gap, deciding_gaps }
import ../lot { Lot }
import ../money { Amount }
import ../prospect { prospect_of }
import ../ranking { comes_first, ranked }
import ../ruling { meets_order }
import ../scoring { Yardstick }
import ../trip { Trip }
import ./measuring { are_measured_further, at_its_best, at_its_worst }
import ./ranges { both_ends_can_be_reached, falls_between_outlooks, outlooks_come_true }

// However many measurements are taken, a sure lot wins, and one that's out of the running doesn't.
pub proof fn prospects_come_true(yardstick: Yardstick, lots: [Lot], later: [Lot], at: Size) {
  require are_measured_further(later, lots) and at < lots.size

  spec wins = comes_first(yardstick, later, later[at], :middle)
  claim if prospect_of(yardstick, lots, lots[at]) == :sure_to_win { wins }
  claim if prospect_of(yardstick, lots, lots[at]) == :out_of_the_running { not wins }

  prove every i in 0..lots.size { falls_between_outlooks(yardstick, lots[i], later[i]) } by {
    outlooks_come_true(yardstick, lots[i], later[i])
  }
}

// She can buy on the strength of it. However the measurements turn out, the winner is the lot
// that's first now, or else a rival that she was told of.
pub proof fn no_winner_comes_unannounced(trip: Trip, later: [Lot]) {
  require are_measured_further(later, trip.lots)

  spec now = winner(trip.yardstick, trip.lots)
  spec then = winner(trip.yardstick, later)
  claim if doubt_about(trip) is :settled { then == now }
  claim if doubt_about(trip) is :only_together(rivals) {
    then == now or any rival in rivals { then == rival.id }
  }

  if doubt_about(trip) is :any_one_of(_) { return }

  // Nothing that's missing can rule out the leader, or it would be advised. So there's a winner.
  if ranked(trip.yardstick, trip.lots).first() is some(leader)
      and meets_order(trip.yardstick, leader) {
    prove trip.lots.has(leader)
    ranking.the_first_is_ranked_first(trip.yardstick, trip.lots, leader)
    an_unquestioned_leader_stays_in(trip.yardstick, trip.lots, leader)
    if trip.lots.find(leader) is some(at) {
      outlooks_come_true(trip.yardstick, trip.lots[at], later[at])
      prove meets_order(trip.yardstick, later[at]) and ranked(trip.yardstick, later).has(later[at])
    }

    prove then is not none
  }

  if ranked(trip.yardstick, later).first() is some(first) and meets_order(trip.yardstick, first) {
    if later.find(first) is some(at) {
      prospects_come_true(trip.yardstick, trip.lots, later, at)

      // A lot that's out of the running can't have won, so this one was first or was named.
      prove then == now or rivals_in_the_running(trip.yardstick, trip.lots).has(trip.lots[at])
    }
  }
}

proof fn an_unquestioned_leader_stays_in(yardstick: Yardstick, lots: [Lot], leader: Lot) {
  require lots.has(leader) and comes_first(yardstick, lots, leader, :middle)
  require deciding_gaps(yardstick, lots).is_empty()
  claim stays_in(yardstick, leader, :worst)

  // Each of these would be advised if it could rule the leader out.
  prove deciding_gap(yardstick, lots, leader, :cup) is none
    and deciding_gap(yardstick, lots, leader, :moisture) is none
    and deciding_gap(yardstick, lots, leader, :arrival) is none
}

// It's no false alarm. A rival that's named comes first if all that's missing goes its way.
pub proof fn a_named_rival_could_win(trip: Trip, rival: Lot) {
  require trip.yardstick.scales.ends_on_the_calendar()
  require doubt_about(trip) is :only_together(rivals) and rivals.has(rival)

  spec at_their_worst = trip.lots.map(lot => at_its_worst(lot))
  claim trip.lots.has(rival) and winner(trip.yardstick, trip.lots) != rival.id
  claim comes_first(trip.yardstick, at_their_worst, at_its_best(trip.yardstick, rival), :middle)

  prove every lot in trip.lots {
    trip.yardstick.score(lot, :worst) <= score_within_limits(trip.yardstick, lot, :best)
  }

  prove comes_first(trip.yardstick, trip.lots, rival, :best)
  both_ends_can_be_reached(trip.yardstick, rival)
  prove every lot in trip.lots {
    trip.yardstick.score(at_its_worst(lot), :middle) == trip.yardstick.score(lot, :worst)
      and meets_order(trip.yardstick, at_its_worst(lot)) == stays_in(trip.yardstick, lot, :worst)
  } by {
    both_ends_can_be_reached(trip.yardstick, lot)
  }
}

// A lot that's bought within its "Sure to win up to" price wins however the measurements turn out.
pub proof fn a_sure_price_is_safe(trip: Trip, later: [Lot], at: Size, amount: Amount) {
  require are_measured_further(later, trip.lots) and at < later.size
  require ceiling_of(trip.yardstick, trip.lots, trip.lots[at], :worst).allows(amount)
  claim comes_first(trip.yardstick, later, later[at].priced_at(amount), :middle)

  (yardstick, lots) = (trip.yardstick, trip.lots)
  prove every i in 0..lots.size { falls_between_outlooks(yardstick, lots[i], later[i]) }

  outlooks_come_true(yardstick, lots[at].priced_at(amount), later[at].priced_at(amount))
}
