// An earlier offer is only there to be read. Nothing that helps her to choose depends on it.
import ../ceiling { ceiling_of }
import ../gaps { Gap, deciding_gap }
import ../lot { Lot }
import ../measurement { Measurement }
import ../money { Amount }
import ../prospect { prospect_of }
import ../ranking { comes_first, ranked, score_to_win }
import ../ruling { meets_order }
import ../scoring { Outlook, Yardstick }

spec fn are_twins(lot: Lot, twin: Lot) -> Bool {
  twin == Lot { ..lot, earlier_offer: twin.earlier_offer }
}

// Whether these are the same lots, apart from any of their earlier offers.
spec fn are_all_twins(lots: [Lot], twins: [Lot]) -> Bool {
  lots.size == twins.size and every i in 0..lots.size { are_twins(lots[i], twins[i]) }
}

pub proof fn they_change_no_score(yardstick: Yardstick, lot: Lot, twin: Lot, outlook: Outlook) {
  require are_twins(lot, twin)
  claim yardstick.score(lot, outlook) == yardstick.score(twin, outlook)
  claim meets_order(yardstick, lot) == meets_order(yardstick, twin)
}

pub proof fn they_change_no_ranking(
  yardstick: Yardstick,
  lots: [Lot],
  twins: [Lot],
  a: Size,
  b: Size,
) {
  require are_all_twins(lots, twins)
  require a < lots.size and b < lots.size and lots[a].id != lots[b].id

  spec first = ranked(yardstick, lots)
  spec second = ranked(yardstick, twins)
  claim first.find(lots[a]) is some(a_was)
    and first.find(lots[b]) is some(b_was)
    and second.find(twins[a]) is some(a_is)
    and second.find(twins[b]) is some(b_is)
    and (a_was < b_was) == (a_is < b_is)
}

pub proof fn they_change_no_advice(
  yardstick: Yardstick,
  lots: [Lot],
  twins: [Lot],
  at: Size,
  outlook: Outlook,
  measurement: Measurement,
) {
  require are_all_twins(lots, twins) and at < lots.size

  spec lot = lots[at]
  spec twin = twins[at]
  claim ceiling_of(yardstick, lots, lot, outlook) == ceiling_of(yardstick, twins, twin, outlook)
  claim prospect_of(yardstick, lots, lot) == prospect_of(yardstick, twins, twin)
  claim deciding_gap(yardstick, lots, lot, measurement)
    == deciding_gap(yardstick, twins, twin, measurement).map(gap => Gap { ..gap, lot })

  prove every theirs: Outlook {
    score_to_win(yardstick, lots, lot.id, theirs) == score_to_win(yardstick, twins, lot.id, theirs)
  } by {
    twins_set_the_same_bar(yardstick, lots, twins, lot.id, theirs)
  }

  prove every amount: Amount {
    comes_first(yardstick, lots, lot.priced_at(amount), outlook)
      == comes_first(yardstick, twins, twin.priced_at(amount), outlook)
  }
}

proof fn twins_set_the_same_bar(
  yardstick: Yardstick,
  lots: [Lot],
  twins: [Lot],
  id: Int,
  outlook: Outlook,
) {
  require are_all_twins(lots, twins)
  claim score_to_win(yardstick, lots, id, outlook) == score_to_win(yardstick, twins, id, outlook)
}
