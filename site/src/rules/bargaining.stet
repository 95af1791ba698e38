// What becomes of her offers for a lot when she saves it. `was` is the lot as it stood, and
// `entered` is what her form holds, which has no say in the earlier offer.
import ./lot { Lot }
import ./money { Amount }
import ./price { Price }

// An offer is just an amount, and would mean something else in other terms. So it's withdrawn if
// the currency, the unit or the stage changes.
pub fn after_change(was: Lot, entered: Lot) -> Lot {
  spec has_same_terms = entered.asking.terms == was.asking.terms
  claim result == Lot {
    ..entered,
    offer: if has_same_terms { entered.offer } else { none },
    earlier_offer: result.earlier_offer,
  }

  // The offer that's replaced becomes the earlier one, unless the lot is left with no offer. No
  // other change touches it.
  claim if has_same_terms and entered.offer == was.offer {
    result.earlier_offer == was.earlier_offer
  } else {
    result.earlier_offer == if result.offer is none { none } else { was.offer }
  }

  if entered.asking.terms != was.asking.terms {
    return Lot { ..entered, offer: none, earlier_offer: none }
  }

  Lot { ..entered, earlier_offer: earlier_offer_after(was, entered.offer) }
}

fn earlier_offer_after(was: Lot, offer: Amount?) -> Amount? {
  if offer == was.offer { return was.earlier_offer }
  if offer is none { none } else { was.offer }
}

// The offer is their price now. The bargaining is over, so the earlier offer is forgotten.
pub fn after_agreeing(was: Lot, entered: Lot) -> Lot {
  claim result == Lot {
    ..entered,
    asking: Price { ..entered.asking, amount: entered.offer else entered.asking.amount },
    offer: if entered.asking.terms == was.asking.terms { entered.offer } else { none },
    earlier_offer: none,
  }

  agreed = entered.priced_at(entered.offer else entered.asking.amount)
  offer = if entered.asking.terms == was.asking.terms { entered.offer } else { none }
  Lot { ..agreed, offer, earlier_offer: none }
}

// This is the harm that the rules above must never do. No earlier offer is made up, and no offer is
// carried into other terms.
pub proof fn no_offer_is_made_up(was: Lot, entered: Lot) {
  claim every now in [after_change(was, entered), after_agreeing(was, entered)] {
    if now.asking.terms == was.asking.terms {
      now.earlier_offer is none
        or now.earlier_offer == was.offer
        or now.earlier_offer == was.earlier_offer
    } else {
      now.offer is none and now.earlier_offer is none
    }
  }
}
