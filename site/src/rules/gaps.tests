import ./fixtures { april_1, lot_of, only_cupped, ordering, plain }
import ./lot { Readings }
import ./order { Order }
import ./prospect { Prospect, prospect_of }
import ./scales { last_day }
import ./scoring { Weights }

fn advice(lots: [Lot], yardstick: Yardstick = plain) -> List<(Int, Target)> {
  deciding_gaps(yardstick, lots).map(gap => (gap.lot.id, gap.target))
}

fn prospects(lots: [Lot]) -> List<Prospect> { lots.map(lot => prospect_of(plain, lots, lot)) }

test "a challenger has to pass the leader, and an earlier lot only has to draw level" {
  expect advice([lot_of(1, 10, 87), lot_of(2, 10, none)]) == [(2, :cup_at_least(87.01))]
  expect advice([lot_of(1, 10, none), lot_of(2, 10, 87)]) == [(1, :cup_at_least(87))]
}

test "the leader's own gaps count, and the likeliest upset is listed first" {
  // The first lot leads by 70 to 68.
  lots = [only_cupped(1), lot_of(2, 10, 84.50)]
  expect advice(lots)
    == [(1, :fit_at_least(:fair)), (1, :moisture_between(8.6, 12.4)), (1, :days_late_at_most(35))]
}

test "gaps that only matter together leave the choice open, with nothing singled out" {
  // The second lot is 12 behind, and could gain 10 for fit and 5 for each of the other two.
  lots = [lot_of(1, 10, 88), only_cupped(2)]
  expect advice(lots) == []
  expect prospects(lots) == [:in_the_running, :in_the_running]
}

test "a lot that can't catch up isn't worth measuring" {
  lots = [lot_of(1, 10, 89), lot_of(2, 13, none)]
  expect advice(lots) == []
  expect prospects(lots) == [:sure_to_win, :out_of_the_running]
}

test "what has no weight isn't worth measuring" {
  yardstick = Yardstick { ..plain, weights: Weights { taste: 0 } }
  expect advice([lot_of(1, 10, 87), lot_of(2, 10, none)], yardstick: yardstick) == []
}

expect advice([lot_of(1, 10, none)]) == []

test "a target stays within her limit, and is left alone by one that's looser" {
  lots = [lot_of(1, 10, 89), lot_of(2, 6, none)]
  expect advice(lots, yardstick: ordering(Order { lowest_cup: 86 })) == [(2, :cup_at_least(87.01))]
  expect advice(lots, yardstick: ordering(Order { lowest_cup: 88 })) == [(2, :cup_at_least(88))]
}

test "what could rule out the leader is listed first" {
  lots = [only_cupped(1), lot_of(2, 10, 84.50)]
  expect advice(lots, yardstick: ordering(Order { last_arrival: april_1.plus_days(20) }))
    == [(1, :days_late_at_most(20)), (1, :fit_at_least(:fair)), (1, :moisture_between(8.6, 12.4))]
}

test "a limit that no reading can be past isn't worth measuring for" {
  loosest = Order { lowest_cup: 60, highest_moisture: 70, last_arrival: last_day }
  unmeasured = Lot { ..lot_of(1, 10, none), readings: Readings {} }
  expect advice([unmeasured], yardstick: ordering(loosest)) == []
}

test "a challenger that could only win by being too wet isn't worth measuring" {
  var leader = lot_of(1, 10, 85), challenger = lot_of(2, 10, 85)
  leader.readings.moisture = 9.5
  challenger.readings.moisture = none
  (lots, dry) = ([leader, challenger], ordering(Order { highest_moisture: 9.5 }))
  expect advice(lots) == [(2, :moisture_between(9.6, 11.4))]
  expect advice(lots, yardstick: dry) == []
  expect prospect_of(dry, lots, challenger) == :out_of_the_running
}
