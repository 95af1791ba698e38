// The most that the roaster could pay for a lot before another wins.
import ./lot { Lot }
import ./money { Amount, Money, max_amount }
import ./ranking { comes_first, score_to_win }
import ./scoring { Outlook, Yardstick }

// A lot wins at any price if it has no rival, or if it's ahead and cost has no weight. Otherwise
// it has a ceiling, though that may be off the scale of the prices that can be entered.
pub type Ceiling = up_to(Amount) | off_the_scale | any_price | no_price

pub fn Ceiling.allows(self, amount: Amount) -> Bool {
  match self {
    :up_to(most) => amount <= most
    :off_the_scale | :any_price => true
    :no_price => false
  }
}

// The answer is in the lot's own terms. It's found by trying prices on the real score, and not by
// working the costs backward, so rounding can't put it a cent away from what the ranking does.
pub fn ceiling_of(yardstick: Yardstick, lots: [Lot], lot: Lot, outlook: Outlook) -> Ceiling {
  claim every amount: Amount {
    result.allows(amount) == comes_first(yardstick, lots, lot.priced_at(amount), outlook)
  }

  // She's only told that price is no object if it really can't lose the lot its place.
  claim (result == :any_price)
    == (comes_first(yardstick, lots, lot, outlook)
      and (yardstick.weights.cost == 0 or every rival in lots { rival.id == lot.id }))

  if lots.all(rival => rival.id == lot.id) { return :any_price }
  needed = score_to_win(yardstick, lots, lot.id, outlook.opposite)
  highest_price_scoring(yardstick, lot, outlook, needed)
}

// Whether the lot comes first at this price, and wouldn't at a cent more.
pub spec fn is_her_ceiling(yardstick: Yardstick, lots: [Lot], lot: Lot, amount: Amount) -> Bool {
  amount < max_amount
    and comes_first(yardstick, lots, lot.priced_at(amount), :middle)
    and not comes_first(yardstick, lots, lot.priced_at(amount + 0.01), :middle)
}

// An offer that matches the grower's own price tells them no figure that they don't have.
pub fn gives_ceiling_away(yardstick: Yardstick, lots: [Lot], lot: Lot, offer: Amount) -> Bool {
  claim result == (offer != lot.asking.amount and is_her_ceiling(yardstick, lots, lot, offer))

  offer != lot.asking.amount and ceiling_of(yardstick, lots, lot, :middle) == :up_to(offer)
}

fn highest_price_scoring(
  yardstick: Yardstick,
  lot: Lot,
  outlook: Outlook,
  needed: i128,
) -> Ceiling {
  claim (result == :any_price)
    == (yardstick.weights.cost == 0 and yardstick.score(lot, outlook) >= needed)
  claim every amount: Amount {
    result.allows(amount) == (yardstick.score(lot.priced_at(amount), outlook) >= needed)
  }

  // These are in hundredths, and start just outside the prices that can be asked.
  var enough = 0, too_dear = max_amount.units + 1
  while too_dear - enough > 1 {
    invariant 0 <= enough < too_dear <= max_amount.units + 1
    invariant every amount: Amount {
      if amount.units <= enough { yardstick.score(lot.priced_at(amount), outlook) >= needed }
    }

    invariant every amount: Amount {
      if amount.units >= too_dear { yardstick.score(lot.priced_at(amount), outlook) < needed }
    }

    tried: Amount = Money.units((enough + too_dear) / 2)
    proof prices_fall_on_either_side(yardstick, lot, tried, outlook)
    if yardstick.score(lot.priced_at(tried), outlook) >= needed {
      enough = tried.units
    } else {
      too_dear = tried.units
    }
  }

  if enough == 0 { return :no_price }
  if enough < max_amount.units { return :up_to(Money.units(enough)) }
  if yardstick.weights.cost == 0 { :any_price } else { :off_the_scale }
}

proof fn prices_fall_on_either_side(
  yardstick: Yardstick,
  lot: Lot,
  tried: Amount,
  outlook: Outlook,
) {
  spec score = yardstick.score(lot.priced_at(tried), outlook)
  claim every amount: Amount {
    if amount <= tried { yardstick.score(lot.priced_at(amount), outlook) >= score }
  } by {
    scoring.asking_more_never_helps(yardstick, lot, amount, tried, outlook)
  }

  claim every amount: Amount {
    if amount >= tried { yardstick.score(lot.priced_at(amount), outlook) <= score }
  } by {
    scoring.asking_more_never_helps(yardstick, lot, tried, amount, outlook)
  }
}
