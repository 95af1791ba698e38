// Puts lots in order, and says what it takes to come first.
import ./contending { score_within_limits, stays_in }
import ./lot { Lot }
import ./ruling { meets_order }
import ./scoring { Outlook, Yardstick }

// A tie goes to the lot that was added first, so the order of two lots depends on those two alone.
pub spec fn outranks(score: i128, id: Int, rival_score: i128, rival_id: Int) -> Bool {
  score > rival_score or (score == rival_score and id < rival_id)
}

// The lots that are ruled out stand last, by score.
spec fn is_ahead(yardstick: Yardstick, lot: Lot, rival: Lot) -> Bool {
  if meets_order(yardstick, lot) != meets_order(yardstick, rival) {
    return meets_order(yardstick, lot)
  }

  outranks(yardstick.score(lot, :middle), lot.id, yardstick.score(rival, :middle), rival.id)
}

// Whether `lot` meets her order and is ahead of all the others that do, if its missing measurements
// turn out as `outlook` says and theirs turn out the opposite way.
pub spec fn comes_first(yardstick: Yardstick, lots: [Lot], lot: Lot, outlook: Outlook) -> Bool {
  stays_in(yardstick, lot, outlook) and every rival in lots {
    rival.id == lot.id
      or not stays_in(yardstick, rival, outlook.opposite)
      or outranks(
        score_within_limits(yardstick, lot, outlook),
        lot.id,
        score_within_limits(yardstick, rival, outlook.opposite),
        rival.id,
      )
  }
}

pub fn ranked(yardstick: Yardstick, lots: [Lot]) -> List<Lot> {
  claim is_permutation(result, lots)
  claim every later in 0..result.size {
    every earlier in 0..later { not is_ahead(yardstick, result[later], result[earlier]) }
  }

  lots.sorted_by(lot => (not meets_order(yardstick, lot), -yardstick.score(lot, :middle), lot.id))
}

// Take any two sets of lots. If `a` stands before `b` in one, it does in the other too.
pub proof fn others_never_reorder(
  yardstick: Yardstick,
  before: [Lot],
  after: [Lot],
  a: Lot,
  b: Lot,
) {
  require a.id != b.id

  spec first = ranked(yardstick, before)
  spec second = ranked(yardstick, after)
  claim if first.find(a) is some(a_was)
      and first.find(b) is some(b_was)
      and second.find(a) is some(a_is)
      and second.find(b) is some(b_is) {
    (a_was < b_was) == (a_is < b_is)
  }
}

pub spec fn have_distinct_ids(lots: [Lot]) -> Bool {
  every later in 0..lots.size {
    every earlier in 0..later { lots[earlier].id != lots[later].id }
  }
}

// Ceilings and advice are stated in terms of `comes_first`, and this ties that to the order.
pub proof fn the_first_is_ranked_first(yardstick: Yardstick, lots: [Lot], lot: Lot) {
  require have_distinct_ids(lots) and lots.has(lot)
  claim comes_first(yardstick, lots, lot, :middle)
    == (meets_order(yardstick, lot) and ranked(yardstick, lots)[0].id == lot.id)
}

// The least score with which the lot that has this id is ahead of all its rivals that stay in.
pub fn score_to_win(yardstick: Yardstick, lots: [Lot], id: Int, rivals_outlook: Outlook) -> i128 {
  claim never panics
  claim terminates
  claim every score: i128 {
    (score >= result) == every rival in lots {
      rival.id == id
        or not stays_in(yardstick, rival, rivals_outlook)
        or outranks(score, id, score_within_limits(yardstick, rival, rivals_outlook), rival.id)
    }
  }

  var needed = i128.min_value()
  for rival in lots {
    if rival.id == id or not stays_in(yardstick, rival, rivals_outlook) { continue }
    tie_break = if rival.id < id { 1 } else { 0 }
    needed = max(needed, score_within_limits(yardstick, rival, rivals_outlook) + tie_break)
  }

  needed
}

pub fn is_in_front(yardstick: Yardstick, lots: [Lot], lot: Lot, outlook: Outlook) -> Bool {
  claim never panics
  claim terminates
  claim result == comes_first(yardstick, lots, lot, outlook)

  stays_in(yardstick, lot, outlook)
    and score_within_limits(yardstick, lot, outlook)
      >= score_to_win(yardstick, lots, lot.id, outlook.opposite)
}
