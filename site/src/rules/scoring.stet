// Weighs one lot by the roaster's priorities. Nothing here can see any other lot.
import ./costing { Estimates }
import ./lot { Lot }
import ./money { Amount }
import ./order { Order }
import ./price { Price }
import ./scales { Earned, Marks, Scales }

pub table Criterion | label: Str {
  taste             | "Taste"
  cost              | "Cost"
  moisture          | "Moisture"
  arrival           | "Arrival"
  fit               | "Blend fit"
}

pub const max_weight = 5

pub type Weight = Int where 0 <= it <= max_weight

pub data Weights {
  taste: Weight = 4,
  cost: Weight = 4,
  moisture: Weight = 1,
  arrival: Weight = 1,
  fit: Weight = 2,
} where taste + cost + moisture + arrival + fit > 0

pub fn Weights.total(self) -> Int { @taste + @cost + @moisture + @arrival + @fit }

pub fn Weights.get(self, criterion: Criterion) -> Weight {
  match criterion {
    :taste => @taste
    :cost => @cost
    :moisture => @moisture
    :arrival => @arrival
    :fit => @fit
  }
}

// This is none if the weight would go out of range, or if nothing would have any weight left.
pub fn Weights.stepped(self, criterion: Criterion, step: Int) -> Weights? {
  weight = try Weight.of(@get(criterion) + step)
  if @total() + step == 0 { return none }
  match criterion {
    :taste => Weights { ..self, taste: weight }
    :cost => Weights { ..self, cost: weight }
    :moisture => Weights { ..self, moisture: weight }
    :arrival => Weights { ..self, arrival: weight }
    :fit => Weights { ..self, fit: weight }
  }
}

// What to assume of whatever hasn't been measured. Lots are ranked by the middle outlook, and the
// other two are the ends of a score's range.
pub table Outlook | opposite: Outlook {
  worst           | :best
  middle          | :middle
  best            | :worst
}

pub fn Outlook.assumed(self, scales: Scales) -> Marks {
  match self {
    :worst => 0
    :middle => scales.full_marks() / 2
    :best => scales.full_marks()
  }
}

// All that a lot is judged by.
pub data Yardstick {
  estimates: Estimates = Estimates {},
  scales: Scales,
  weights: Weights = Weights {},
  order: Order = Order {},
}

// This is none if the lot hasn't been measured for the criterion.
pub fn Yardstick.marks(self, lot: Lot, criterion: Criterion) -> Earned? {
  match criterion {
    :taste => i128(@scales.taste_marks(try lot.readings.cup))
    :cost => @scales.cost_marks(@estimates.journey(lot).bag)
    :moisture => i128(@scales.moisture_marks(try lot.readings.moisture))
    :arrival => i128(@scales.arrival_marks(try lot.readings.arrival))
    :fit => i128(@scales.fit_marks(try lot.readings.fit))
  }
}

fn Yardstick.weighed(self, lot: Lot, criterion: Criterion, outlook: Outlook) -> i128 {
  claim never panics
  claim -max_score / 5 <= result <= max_score / 5

  (@marks(lot, criterion) else outlook.assumed(@scales)) * @weights.get(criterion)
}

// The limit is beyond what the dearest bag can lose, and leaves room for sums on a score.
const max_score: i128 = 10_000_000_000_000_000_000_000_000_000_000_000_000

pub type Score = i128 where -max_score <= it <= max_score

// The weighted sum of the lot's marks. It's only divided by the total weight to be shown.
pub fn Yardstick.score(self, lot: Lot, outlook: Outlook) -> Score {
  claim never panics
  claim terminates

  @weighed(lot, :taste, outlook)
    + @weighed(lot, :cost, outlook)
    + @weighed(lot, :moisture, outlook)
    + @weighed(lot, :arrival, outlook)
    + @weighed(lot, :fit, outlook)
}

pub proof fn same_offer_scores_the_same(
  yardstick: Yardstick,
  lot: Lot,
  restated: Price,
  outlook: Outlook,
) {
  require price.is_same_offer(lot.asking, restated, yardstick.estimates.exchange)
  claim yardstick.estimates.journey(Lot { ..lot, asking: restated })
    == yardstick.estimates.journey(lot)
  claim yardstick.score(Lot { ..lot, asking: restated }, outlook) == yardstick.score(lot, outlook)

  price.same_offer_same_per_tonne(lot.asking, restated, yardstick.estimates.exchange)
}

pub proof fn asking_more_never_helps(
  yardstick: Yardstick,
  lot: Lot,
  low: Amount,
  high: Amount,
  outlook: Outlook,
) {
  require low <= high
  claim yardstick.score(lot.priced_at(high), outlook)
    <= yardstick.score(lot.priced_at(low), outlook)

  // A higher price makes a dearer bag, and a dearer bag gets no more marks.
  costing.more_is_more_per_bag(yardstick.estimates, lot, low, high)
  cheaper = yardstick.estimates.journey(lot.priced_at(low)).bag
  dearer = yardstick.estimates.journey(lot.priced_at(high)).bag
  scales.dearer_gets_no_more(yardstick.scales, cheaper, dearer)
}
