// A lot that's ruled out is as good as removed.
import ../ceiling { ceiling_of }
import ../gaps { deciding_gap }
import ../lot { Lot }
import ../measurement { Measurement }
import ../prospect { prospect_of }
import ../ranking { score_to_win }
import ../ruling { meets_order }
import ../scoring { Outlook, Yardstick }

// Take two sets of lots that only differ in those that are ruled out. Any lot has the same ceilings
// and the same advice among both.
pub proof fn a_ruled_out_lot_moves_nothing(
  yardstick: Yardstick,
  lots: [Lot],
  others: [Lot],
  lot: Lot,
  outlook: Outlook,
  measurement: Measurement,
) {
  require every rival in lots { others.has(rival) or not meets_order(yardstick, rival) }
  require every rival in others { lots.has(rival) or not meets_order(yardstick, rival) }
  claim ceiling_of(yardstick, lots, lot, outlook) == ceiling_of(yardstick, others, lot, outlook)
  claim deciding_gap(yardstick, lots, lot, measurement)
    == deciding_gap(yardstick, others, lot, measurement)
  claim prospect_of(yardstick, lots, lot) == prospect_of(yardstick, others, lot)

  prove every theirs: Outlook {
    score_to_win(yardstick, lots, lot.id, theirs) == score_to_win(yardstick, others, lot.id, theirs)
  } by {
    // Neither bar is above the other.
    only_contenders_raise_the_bar(yardstick, lots, others, lot.id, theirs)
    only_contenders_raise_the_bar(yardstick, others, lots, lot.id, theirs)
  }
}

proof fn only_contenders_raise_the_bar(
  yardstick: Yardstick,
  lots: [Lot],
  others: [Lot],
  id: Int,
  outlook: Outlook,
) {
  require every rival in lots { others.has(rival) or not meets_order(yardstick, rival) }

  spec bar = score_to_win(yardstick, others, id, outlook)
  claim score_to_win(yardstick, lots, id, outlook) <= bar
}
