// Made-up lots from where Guatemala, Honduras and El Salvador meet, for a first visit.
import time { Date }
import ./lot { Lot, Readings }
import ./price { Price, Terms }
import ./scales { Scales }
import ./scoring { Yardstick }
import ./trip { Trip }

const days_until_needed = 90

pub fn sample_trip(today: Date) -> Trip {
  needed_by = today.plus_days(days_until_needed) else today
  var sample = Trip(Yardstick { scales: Scales { needed_by } })
  add_samples(edit sample)
  sample
}

pub fn add_samples(edit to: Trip) {
  if to.lots.any(lot => lot.is_sample) { return }
  for sample in sample_lots(to.yardstick.scales.needed_by) {
    to.add(Lot { ..sample, is_sample: true })
  }
}

// Adds a lot that she has entered, and returns the samples that made way for it.
pub fn add_own(edit to: Trip, lot: Lot) -> List<Lot> {
  require not lot.is_sample

  spec is_her_first = every other in old to.lots { other.is_sample }
  claim to.yardstick == old to.yardstick
  claim to.lots.last() is some(added) and added == Lot { ..lot, id: added.id }
  claim if is_her_first { result == old to.lots and to.lots.size == 1 }
  claim if not is_her_first {
    result.is_empty() and to.lots[..to.lots.size - 1] == old to.lots
  }

  claim every gone in result { to.has_removed(gone.id) }

  // She loses no lot of her own, and no made-up lot starts to count against one.
  claim every other in old to.lots { other.is_sample or to.lots.has(other) }
  claim if are_mixed(to.lots) { are_mixed(old to.lots) }

  gone = if to.lots.all(other => other.is_sample) { to.remove_samples() } else { [] }
  to.add(lot)
  gone
}

// Whether samples and her own lots stand together.
pub fn are_mixed(lots: [Lot]) -> Bool {
  // Otherwise, all that her lots are ranked and priced against is real.
  claim result != every own in lots {
    own.is_sample or every rival in lots { not rival.is_sample }
  }

  lots.any(lot => lot.is_sample) and lots.any(lot => not lot.is_sample)
}

// Before a sample is put back, removes the copy that she got by asking for the samples again.
pub fn remove_twin(edit from: Trip, returning: Lot) {
  claim from.yardstick == old from.yardstick
  claim every lot in old from.lots {
    if not lot.is_sample or not returning.is_sample { from.lots.has(lot) }
  }

  if not returning.is_sample { return }
  twin = from.lots.first_where(lot => lot.is_sample and lot.farm == returning.farm)?.id else return
  from.remove(twin)
}

pub fn sample_lots(needed_by: Date) -> List<Lot> {
  [
    Lot {
      farm: "La Esperanza",
      grower: "Marta Xol",
      coffee: "Washed Bourbon",
      asking: Price {
        amount: 520,
        terms: Terms { currency: :gtq, unit: :quintal_100_lb, stage: :cherry },
      },
      readings: Readings { cup: 86.50, arrival: needed_by.plus_days(10), fit: :good },
    },
    Lot {
      farm: "Los Pinos",
      grower: "Wilmer Díaz",
      coffee: "Honey Pacas",
      asking: Price {
        amount: 8400,
        terms: Terms { currency: :hnl, unit: :quintal_46_kg, stage: :parchment },
      },
      readings: Readings { moisture: 11.4, arrival: needed_by.plus_days(-7), fit: :fair },
    },
    Lot {
      farm: "El Mirador",
      grower: "Ana Portillo",
      coffee: "Natural Pacamara",
      asking: Price { amount: 6.25, terms: Terms { currency: :usd, unit: :lb, stage: :green } },
      readings: Readings {
        cup: 88.25,
        moisture: 10.6,
        arrival: needed_by.plus_days(-21),
        fit: :good,
      },
    },
    Lot {
      farm: "Las Nubes",
      grower: "Tomás Guerra",
      coffee: "Washed Catuaí",
      asking: Price {
        amount: 5200,
        terms: Terms { currency: :gtq, unit: :sack_69_kg, stage: :green },
      },
      readings: Readings { cup: 83, moisture: 12.4, arrival: needed_by.plus_days(20) },
    },
  ]
}
