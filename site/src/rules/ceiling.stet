// The most that the roaster could pay for a lot before another wins, or it's over her budget.
import ./contending { score_within_limits, stays_in }
import ./lot { Lot }
import ./money { Amount, Money, max_amount }
import ./purchase { purchase_of }
import ./ranking { comes_first, score_to_win }
import ./ruling { is_within_budget, meets_all_but_budget }
import ./scoring { Outlook, Yardstick }

// With no budget, a lot wins at any price if it has no rival, or if it's ahead and cost has no
// weight. Otherwise it has a ceiling, though that may be off the scale of the prices that can be
// entered. One that's ruled out for more than its price has none.
pub type Ceiling = up_to(Amount) | off_the_scale | any_price | no_price | ruled_out

pub fn Ceiling.allows(self, amount: Amount) -> Bool {
  match self {
    :up_to(most) => amount <= most
    :off_the_scale | :any_price => true
    :no_price | :ruled_out => false
  }
}

// The answer is in the lot's own terms. It's found by trying prices on the real score, and not by
// working the costs backward, so rounding can't put it a cent away from what the ranking does.
pub fn ceiling_of(yardstick: Yardstick, lots: [Lot], lot: Lot, outlook: Outlook) -> Ceiling {
  claim every amount: Amount {
    result.allows(amount) == comes_first(yardstick, lots, lot.priced_at(amount), outlook)
  }

  // No price that it allows takes her over budget.
  claim every amount: Amount {
    if result.allows(amount) and yardstick.order.budget is some(budget) {
      yardstick.order.bags is some(bags)
        and purchase_of(yardstick.estimates, lot.priced_at(amount), bags).landed <= budget.units
    }
  }

  claim (result == :ruled_out) == not meets_all_but_budget(yardstick, lot)

  // She's only told that price is no object if it really can't lose the lot its place.
  claim (result == :any_price)
    == (comes_first(yardstick, lots, lot, outlook)
      and yardstick.order.budget is none
      and (yardstick.weights.cost == 0 or every rival in lots {
        rival.id == lot.id or not stays_in(yardstick, rival, outlook.opposite)
      }))

  if not meets_all_but_budget(yardstick, lot) { return :ruled_out }
  needed = score_to_win(yardstick, lots, lot.id, outlook.opposite)
  prove every amount: Amount {
    comes_first(yardstick, lots, lot.priced_at(amount), outlook)
      == stays_in_and_scores(yardstick, lot.priced_at(amount), outlook, needed)
  }

  prove if yardstick.order.budget is none {
    stays_in(yardstick, lot.priced_at(max_amount), outlook) == stays_in(yardstick, lot, outlook)
  }

  prove if yardstick.weights.cost == 0 {
    score_within_limits(yardstick, lot.priced_at(max_amount), outlook)
      == score_within_limits(yardstick, lot, outlook)
  }

  most = highest_winning_price(yardstick, lot, outlook, needed) else return :no_price
  if most < max_amount { return :up_to(most) }

  has_rival = lots.any(rival => rival.id != lot.id and stays_in(yardstick, rival, outlook.opposite))
  does_price_count =
    yardstick.order.budget is not none or (has_rival and yardstick.weights.cost > 0)
  if does_price_count { :off_the_scale } else { :any_price }
}

// Whether a cent more than its ceiling would take the lot over her budget.
pub fn Ceiling.is_set_by_budget(self, yardstick: Yardstick, lot: Lot) -> Bool {
  match self {
    :up_to(most) => not is_within_budget(yardstick, lot.priced_at(most + 0.01))
    :no_price => not is_within_budget(yardstick, lot.priced_at(0.01))
    :off_the_scale | :any_price | :ruled_out => false
  }
}

// Whether the lot comes first at this price, and wouldn't at a cent more.
pub spec fn is_her_ceiling(yardstick: Yardstick, lots: [Lot], lot: Lot, amount: Amount) -> Bool {
  amount < max_amount
    and comes_first(yardstick, lots, lot.priced_at(amount), :middle)
    and not comes_first(yardstick, lots, lot.priced_at(amount + 0.01), :middle)
}

fn stays_in_and_scores(yardstick: Yardstick, lot: Lot, outlook: Outlook, needed: i128) -> Bool {
  stays_in(yardstick, lot, outlook) and score_within_limits(yardstick, lot, outlook) >= needed
}

// The most at which the lot still meets her order, and scores what it needs to come first.
fn highest_winning_price(
  yardstick: Yardstick,
  lot: Lot,
  outlook: Outlook,
  needed: i128,
) -> Amount? {
  claim every amount: Amount {
    (result is some(most) and amount <= most)
      == stays_in_and_scores(yardstick, lot.priced_at(amount), outlook, needed)
  }

  // These are in hundredths, and start just outside the prices that can be asked.
  var enough = 0, too_dear = max_amount.units + 1
  while too_dear - enough > 1 {
    invariant 0 <= enough < too_dear <= max_amount.units + 1
    invariant every amount: Amount {
      if amount.units <= enough {
        stays_in_and_scores(yardstick, lot.priced_at(amount), outlook, needed)
      }
    }

    // So the answer is between the two, and is exact once they're a cent apart.
    invariant every amount: Amount {
      if amount.units >= too_dear {
        not stays_in_and_scores(yardstick, lot.priced_at(amount), outlook, needed)
      }
    }

    tried: Amount = Money.units((enough + too_dear) / 2)
    proof prices_fall_on_either_side(yardstick, lot, tried, outlook, needed)
    if stays_in_and_scores(yardstick, lot.priced_at(tried), outlook, needed) {
      enough = tried.units
    } else {
      too_dear = tried.units
    }
  }

  Amount.of(Money.units(enough))
}

proof fn prices_fall_on_either_side(
  yardstick: Yardstick,
  lot: Lot,
  tried: Amount,
  outlook: Outlook,
  needed: i128,
) {
  spec is_enough = stays_in_and_scores(yardstick, lot.priced_at(tried), outlook, needed)
  claim every amount: Amount {
    if amount <= tried and is_enough {
      stays_in_and_scores(yardstick, lot.priced_at(amount), outlook, needed)
    }
  } by {
    asking_less_never_hurts(yardstick, lot, amount, tried, outlook, needed)
  }

  claim every amount: Amount {
    if amount >= tried and not is_enough {
      not stays_in_and_scores(yardstick, lot.priced_at(amount), outlook, needed)
    }
  } by {
    asking_less_never_hurts(yardstick, lot, tried, amount, outlook, needed)
  }
}

proof fn asking_less_never_hurts(
  yardstick: Yardstick,
  lot: Lot,
  low: Amount,
  high: Amount,
  outlook: Outlook,
  needed: i128,
) {
  require low <= high
  claim if stays_in_and_scores(yardstick, lot.priced_at(high), outlook, needed) {
    stays_in_and_scores(yardstick, lot.priced_at(low), outlook, needed)
  }

  scoring.asking_more_never_helps(yardstick, lot, low, high, outlook)
  if yardstick.order.bags is some(bags) {
    purchase.more_lands_at_more(yardstick.estimates, lot, bags, low, high)
  }
}
