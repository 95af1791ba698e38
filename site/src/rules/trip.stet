// All that the roaster has entered on a buying trip. This is what the page saves.
import json { Json }
import ./bargaining { after_agreeing, after_change }
import ./lot { Lot }
import ./ranking { have_distinct_ids }
import ./scoring { Yardstick }
import ./slip { Slip, gives_ceiling_away, is_a_secret, slip_for }

// An id is never used twice, so a lot that's removed and put back still wins the ties that it did.
// The slip that's being shown is saved too, so that a reload or a new tab can't get behind it.
pub type Trip {
  pub yardstick: Yardstick,
  pub readonly lots: List<Lot> = [],
  next_id: Int = 1,
  pub readonly shown: Slip? = none,
}
  // allow(slow-guard): A trip has a few dozen lots at most.
  claim have_distinct_ids(@lots)
  claim every lot in @lots { lot.id < @next_id }

pub Trip is Json

pub fn Trip.new(yardstick: Yardstick) -> Trip { Trip { yardstick } }

pub fn Trip.find(self, id: Int) -> Lot? { @lots.first_where(lot => lot.id == id) }

// Adding and removing leave the yardstick and the other lots alone, which is all that
// `ranking.others_never_reorder` needs.
pub fn Trip.add(edit self, lot: Lot) {
  claim @yardstick == old @yardstick
  claim @lots == old @lots + [Lot { ..lot, id: old @next_id }]

  // A new lot never stops a removed one from being put back.
  claim every gone: Int {
    if (old self).has_removed(gone) { @has_removed(gone) }
  }

  id = @next_id
  @next_id += 1
  @lots.push(Lot { ..lot, id })
}

pub fn Trip.remove(edit self, id: Int) {
  claim identical(self, Trip { ..old self, lots: @lots })
  claim every lot: Lot { @lots.has(lot) == ((old @lots).has(lot) and lot.id != id) }

  at = @lots.find_where(lot => lot.id == id) else return
  _ = @lots.remove(at)
}

// Returns the lots that it removed, for Undo.
pub fn Trip.remove_samples(edit self) -> List<Lot> {
  claim identical(self, Trip { ..old self, lots: @lots })
  claim @lots == (old @lots).filter(lot => not lot.is_sample)
  claim result == (old @lots).filter(lot => lot.is_sample)
  claim every gone in result { @has_removed(gone.id) }

  samples = @lots.filter(lot => lot.is_sample)
  @lots.retain(lot => not lot.is_sample)
  samples
}

// Whether this id has been given out, and its lot is no longer here.
pub spec fn Trip.has_removed(self, id: Int) -> Bool {
  id < @next_id and every lot in @lots { lot.id != id }
}

// Puts back a lot that was removed.
pub fn Trip.restore(edit self, lot: Lot) {
  claim identical(self, Trip { ..old self, lots: @lots })
  claim if (old self).has_removed(lot.id) { @lots == old @lots + [lot] } else { @lots == old @lots }

  if lot.id < @next_id and @find(lot.id) is none { @lots.push(lot) }
}

// Undo loses nothing. The lots keep their ids, so by `ranking.others_never_reorder` they also stand
// in their old order.
pub proof fn restoring_undoes_removing(before: Trip, lot: Lot) {
  require before.lots.has(lot)

  spec after = removed_and_restored(before, lot)
  claim after.yardstick == before.yardstick
  claim every other: Lot { after.lots.has(other) == before.lots.has(other) }
}

fn removed_and_restored(take trip: Trip, lot: Lot) -> Trip {
  trip.remove(lot.id)
  trip.restore(lot)
  trip
}

// Saves a change to a lot. The estimates and the other lots stay as they were.
pub fn Trip.update(edit self, lot: Lot) {
  claim identical(self, Trip { ..old self, lots: @lots })
  claim @lots.size == old @lots.size
  claim every i, was in old @lots {
    @lots[i] == if was.id == lot.id { own_if_renamed(was, after_change(was, lot)) } else { was }
  }

  at = @lots.find_where(other => other.id == lot.id) else return
  @lots[at] = own_if_renamed(@lots[at], after_change(@lots[at], lot))
}

// Saves a lot whose offer the grower has agreed to.
pub fn Trip.agree(edit self, lot: Lot) {
  claim identical(self, Trip { ..old self, lots: @lots })
  claim @lots.size == old @lots.size
  claim every i, was in old @lots {
    @lots[i] == if was.id == lot.id { own_if_renamed(was, after_agreeing(was, lot)) } else { was }
  }

  at = @lots.find_where(other => other.id == lot.id) else return
  @lots[at] = own_if_renamed(@lots[at], after_agreeing(@lots[at], lot))
}

// A sample becomes her own lot if she changes its farm or its grower.
fn own_if_renamed(was: Lot, now: Lot) -> Lot {
  claim result == Lot { ..now, is_sample: result.is_sample }
  claim result.is_sample == (was.is_sample and now.farm == was.farm and now.grower == was.grower)

  is_renamed = now.farm != was.farm or now.grower != was.grower
  Lot { ..now, is_sample: was.is_sample and not is_renamed }
}

// Only old_releases/old_trips.stet needs this.
pub fn Trip.make_own(edit self, id: Int) {
  claim identical(self, Trip { ..old self, lots: @lots })
  claim @lots.size == old @lots.size
  claim every i, was in old @lots {
    @lots[i] == Lot { ..was, is_sample: was.is_sample and was.id != id }
  }

  at = @lots.find_where(lot => lot.id == id) else return
  @lots[at].is_sample = false
}

// This is the only way to put a slip in front of a grower. It returns whether it did.
pub fn Trip.show(edit self, id: Int) -> Bool {
  claim identical(self, Trip { ..old self, shown: @shown })
  claim if not result { @shown == old @shown }

  // A slip is held back just when its offer is a secret. If another tab has just removed the lot,
  // no rival's slip is shown in its place.
  claim result == any lot in @lots {
    lot.id == id and not is_a_secret(@yardstick, @lots, lot, lot.offer)
  }

  claim every lot in @lots {
    if lot.id == id and result { @shown == slip_for(@yardstick, @lots, lot) }
  }

  own = @find(id) else return false
  if gives_ceiling_away(@yardstick, @lots, own, own.offer) { return false }
  @shown = slip_for(@yardstick, @lots, own)
  true
}

pub fn Trip.stop_showing(edit self) { @shown = none }
