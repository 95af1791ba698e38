// All that the roaster has entered on a buying trip. This is what the page saves.
import json { Json }
import ./bargaining { after_agreeing, after_change }
import ./ceiling { gives_ceiling_away, is_her_ceiling }
import ./lot { Lot }
import ./money { Amount }
import ./price { Price }
import ./ranking { have_distinct_ids }
import ./scoring { Yardstick }
import ./slip { Slip, quantity_to_show }

// An id is never used twice, so a lot that's removed and put back still wins the ties that it did.
// The slip that's being shown is saved too, so that a reload or a new tab can't get behind it.
pub type Trip {
  pub yardstick: Yardstick,
  pub readonly lots: List<Lot> = [],
  next_id: Int = 1,
  pub readonly shown: Slip? = none,
}
  // allow(slow-guard): A trip has a few dozen lots at most.
  claim have_distinct_ids(@lots)
  claim every lot in @lots { lot.id < @next_id }

pub Trip is Json

pub fn Trip.new(yardstick: Yardstick) -> Trip { Trip { yardstick } }

pub fn Trip.find(self, id: Int) -> Lot? { @lots.first_where(lot => lot.id == id) }

// Adding and removing leave the yardstick and the other lots alone, which is all that
// `ranking.others_never_reorder` needs.
pub fn Trip.add(edit self, lot: Lot) {
  claim @yardstick == old @yardstick
  claim @lots == old @lots + [Lot { ..lot, id: old @next_id }]

  // A new lot never stops a removed one from being put back.
  claim every gone: Int {
    if (old self).has_removed(gone) { @has_removed(gone) }
  }

  id = @next_id
  @next_id += 1
  @lots.push(Lot { ..lot, id })
}

pub fn Trip.remove(edit self, id: Int) {
  claim identical(self, Trip { ..old self, lots: @lots })
  claim every lot: Lot { @lots.has(lot) == ((old @lots).has(lot) and lot.id != id) }

  at = @lots.find_where(lot => lot.id == id) else return
  _ = @lots.remove(at)
}

// Returns the lots that it removed, for Undo.
pub fn Trip.remove_samples(edit self) -> List<Lot> {
  claim identical(self, Trip { ..old self, lots: @lots })
  claim @lots == (old @lots).filter(lot => not lot.is_sample)
  claim result == (old @lots).filter(lot => lot.is_sample)
  claim every gone in result { @has_removed(gone.id) }

  samples = @lots.filter(lot => lot.is_sample)
  @lots.retain(lot => not lot.is_sample)
  samples
}

// Whether this id has been given out, and its lot is no longer here.
pub spec fn Trip.has_removed(self, id: Int) -> Bool {
  id < @next_id and every lot in @lots { lot.id != id }
}

// Puts back a lot that was removed.
pub fn Trip.restore(edit self, lot: Lot) {
  claim identical(self, Trip { ..old self, lots: @lots })
  claim if (old self).has_removed(lot.id) { @lots == old @lots + [lot] } else { @lots == old @lots }

  if lot.id < @next_id and @find(lot.id) is none { @lots.push(lot) }
}

// Undo loses nothing. The lots keep their ids, so by `ranking.others_never_reorder` they also stand
// in their old order.
pub proof fn restoring_undoes_removing(before: Trip, lot: Lot) {
  require before.lots.has(lot)

  spec after = removed_and_restored(before, lot)
  claim after.yardstick == before.yardstick
  claim every other: Lot { after.lots.has(other) == before.lots.has(other) }
}

fn removed_and_restored(take trip: Trip, lot: Lot) -> Trip {
  trip.remove(lot.id)
  trip.restore(lot)
  trip
}

// Saves a change to a lot. The estimates and the other lots stay as they were.
pub fn Trip.update(edit self, lot: Lot) {
  claim identical(self, Trip { ..old self, lots: @lots })
  claim @lots.size == old @lots.size
  claim every i, was in old @lots {
    @lots[i] == if was.id == lot.id { own_if_renamed(was, after_change(was, lot)) } else { was }
  }

  at = @lots.find_where(other => other.id == lot.id) else return
  @lots[at] = own_if_renamed(@lots[at], after_change(@lots[at], lot))
}

// Saves a lot whose offer the grower has agreed to.
pub fn Trip.agree(edit self, lot: Lot) {
  claim identical(self, Trip { ..old self, lots: @lots })
  claim @lots.size == old @lots.size
  claim every i, was in old @lots {
    @lots[i] == if was.id == lot.id { own_if_renamed(was, after_agreeing(was, lot)) } else { was }
  }

  at = @lots.find_where(other => other.id == lot.id) else return
  @lots[at] = own_if_renamed(@lots[at], after_agreeing(@lots[at], lot))
}

// A sample becomes her own lot if she changes its farm or its grower.
fn own_if_renamed(was: Lot, now: Lot) -> Lot {
  claim result == Lot { ..now, is_sample: result.is_sample }
  claim result.is_sample == (was.is_sample and now.farm == was.farm and now.grower == was.grower)

  is_renamed = now.farm != was.farm or now.grower != was.grower
  Lot { ..now, is_sample: was.is_sample and not is_renamed }
}

// Only old_releases/old_trips.stet needs this.
pub fn Trip.make_own(edit self, id: Int) {
  claim identical(self, Trip { ..old self, lots: @lots })
  claim @lots.size == old @lots.size
  claim every i, was in old @lots {
    @lots[i] == Lot { ..was, is_sample: was.is_sample and was.id != id }
  }

  at = @lots.find_where(lot => lot.id == id) else return
  @lots[at].is_sample = false
}

// This is the only way to put a slip in front of a grower. It returns whether it did.
pub fn Trip.show(edit self, id: Int) -> Bool {
  claim identical(self, Trip { ..old self, shown: @shown })
  claim @shown == if result { (old self).slip_for(id) } else { old @shown }

  // A slip is held back just when its offer is her ceiling. The grower's own price is no secret.
  claim every lot in @lots {
    if lot.id == id {
      result
        != (lot.offer is some(offer)
          and offer != lot.asking.amount
          and is_her_ceiling(@yardstick, @lots, lot, offer))
    }
  }

  // Nor does her ceiling get out as an earlier offer. Any other is shown, and is this lot's own.
  claim every lot in @lots {
    if lot.id == id and result {
      @shown is some(slip)
        and slip.asking.terms == lot.asking.terms
        and slip.earlier_offer
          == if is_a_secret(@yardstick, @lots, lot) { none } else { lot.earlier_offer }
    }
  }

  own = @find(id) else return false
  if own.offer is some(offer) and gives_ceiling_away(@yardstick, @lots, own, offer) { return false }
  @shown = @slip_for(id)
  true
}

// Whether the lot's earlier offer is her ceiling, and isn't the grower's own price.
spec fn is_a_secret(yardstick: Yardstick, lots: [Lot], lot: Lot) -> Bool {
  lot.earlier_offer is some(earlier)
    and earlier != lot.asking.amount
    and is_her_ceiling(yardstick, lots, lot, earlier)
}

pub fn Trip.stop_showing(edit self) { @shown = none }

fn Trip.slip_for(self, id: Int) -> Slip? {
  // If another tab has just removed the lot, no rival's slip is shown in its place.
  claim (result is none) == every lot in @lots { lot.id != id }
  claim every lot in @lots {
    if lot.id == id {
      result is some(own)
        and own.farm == lot.farm
        and own.asking == lot.asking
        and own.offer == lot.offer
        and own.earlier_offer == @earlier_offer_to_show(lot)
        and own.quantity == quantity_to_show(@yardstick.estimates, lot, @yardstick.order.bags)
    }
  }

  found = try @find(id)
  quantity = quantity_to_show(@yardstick.estimates, found, @yardstick.order.bags)
  Slip.of_lot(found, @earlier_offer_to_show(found), quantity)
}

// An offer that's held back becomes the earlier one when she changes it, and is still her ceiling.
fn Trip.earlier_offer_to_show(self, lot: Lot) -> Amount? {
  earlier = try lot.earlier_offer
  if gives_ceiling_away(@yardstick, @lots, lot, earlier) { none } else { earlier }
}

// Take two trips that have nothing in common but what one grower has said and been offered, and,
// with an offer, what sets its quantity. The grower gets the same slip from both. So it can't tell
// them of a rival, a weight, a ceiling, a cost, a rate, a reading, her budget or her limits. The
// most that the rest of a trip can do is leave off an earlier offer, by making it her ceiling.
pub proof fn a_slip_reveals_nothing_else(one: Trip, lot: Lot, other: Trip, twin: Lot) {
  require one.lots.has(lot) and other.lots.has(twin)
  require lot.farm == twin.farm and lot.grower == twin.grower and lot.coffee == twin.coffee
  require lot.asking == twin.asking and lot.offer == twin.offer
  require lot.earlier_offer == twin.earlier_offer
  require lot.offer is none or are_bought_alike(one.yardstick, lot, other.yardstick, twin)
  claim if is_a_secret(one.yardstick, one.lots, lot)
      == is_a_secret(other.yardstick, other.lots, twin) {
    one.slip_for(lot.id) == other.slip_for(twin.id)
  }

  claim one.slip_for(lot.id) is some(first)
    and other.slip_for(twin.id) is some(second)
    and first == Slip { ..second, earlier_offer: first.earlier_offer }
}

spec fn are_bought_alike(one: Yardstick, lot: Lot, other: Yardstick, twin: Lot) -> Bool {
  one.order.bags == other.order.bags
    and (one.order.bags is none
      or (lot.stock == twin.stock
        and one.estimates.bag_grams == other.estimates.bag_grams
        and one.estimates.roast_loss == other.estimates.roast_loss
        and one.estimates.yield_of(lot) == other.estimates.yield_of(twin)))
}
