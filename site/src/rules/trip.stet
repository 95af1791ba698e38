// All that the roaster has entered on a buying trip. This is what the page saves.
import json { Json }
import ./lot { Lot }
import ./ranking { have_distinct_ids }
import ./scoring { Yardstick }

// An id is never used twice, so a lot that's removed and put back still wins the ties that it did.
pub type Trip { pub yardstick: Yardstick, pub readonly lots: List<Lot> = [], next_id: Int = 1 }
  // allow(slow-guard): A trip has a few dozen lots at most.
  claim have_distinct_ids(@lots)
  claim every lot in @lots { lot.id < @next_id }

pub Trip is Json

pub fn Trip.new(yardstick: Yardstick) -> Trip { Trip { yardstick } }

pub fn Trip.find(self, id: Int) -> Lot? { @lots.first_where(lot => lot.id == id) }

// Adding and removing leave the yardstick and the other lots alone, which is all that
// `ranking.others_never_reorder` needs.
pub fn Trip.add(edit self, lot: Lot) {
  claim @yardstick == old @yardstick
  claim @lots == old @lots + [Lot { ..lot, id: old @next_id }]

  id = @next_id
  @next_id += 1
  @lots.push(Lot { ..lot, id })
}

pub fn Trip.remove(edit self, id: Int) {
  claim @yardstick == old @yardstick
  claim every lot: Lot { @lots.has(lot) == ((old @lots).has(lot) and lot.id != id) }

  at = @lots.find_where(lot => lot.id == id) else return
  _ = @lots.remove(at)
}

// Puts back a lot that was removed.
pub fn Trip.restore(edit self, lot: Lot) {
  claim @yardstick == old @yardstick
  claim @lots == old @lots or @lots == old @lots + [lot]

  if lot.id < @next_id and @find(lot.id) is none { @lots.push(lot) }
}

// An offer is just an amount, and would mean something else in other terms. So it's withdrawn if
// the currency, the unit or the stage changes. A sample that's renamed becomes her own lot.
pub fn Trip.update(edit self, lot: Lot) {
  at = @lots.find_where(other => other.id == lot.id) else return
  has_same_terms = lot.asking.terms == @lots[at].asking.terms
  is_sample = @lots[at].is_sample and lot.farm == @lots[at].farm
  @lots[at] = Lot { ..lot, is_sample, offer: if has_same_terms { lot.offer } else { none } }
}
