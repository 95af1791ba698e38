// What's known about a lot, with a row for each criterion. A tap on a row takes its measurement.
import locale
import ../rules/gaps { deciding_gap }
import ../rules/lot { Lot, Readings }
import ../rules/measurement { Measurement }
import ../rules/scoring { Criterion }
import ../store
import ../words
import ./editors

pub view Facts(lot: Lot) {
  <div class="facts">
    <div class="fact">
      <span>"Roasted bag"</span>
      <b>{words.bag(lot, store.yardstick.estimates)}</b>
      <MarksBar lot={lot} criterion={:cost}/>
    </div>
    for measurement in Measurement.all { <Reading lot={lot} measurement={measurement}/> }
  </div>
}

view Reading(lot: Lot, measurement: Measurement) {
  live could_decide = deciding_gap(store.yardstick, store.lots, lot, measurement) is not none

  label = measurement.criterion.label
  reading = written(lot.readings, measurement)
    else if @could_decide { "Could decide" } else { "Unknown" }

  <button
    class="fact plain"
    class.deciding={@could_decide}
    aria-label="{label} of {store.name_of(lot)}: {reading}"
    on.click={editors.open(:reading(lot.id, measurement))}
  >
    <span>{label}</span>
    <b>{reading}</b>
    <MarksBar lot={lot} criterion={measurement.criterion}/>
  </button>
}

fn written(readings: Readings, measurement: Measurement) -> Text? {
  match measurement {
    :cup => "{try readings.cup}"
    :moisture => "{try readings.moisture}%"
    :arrival => locale.date(try readings.arrival)
    :fit => Text((try readings.fit).label)
  }
}

view MarksBar(lot: Lot, criterion: Criterion) {
  full_marks = store.yardstick.scales.full_marks()

  if store.yardstick.marks(lot, criterion) is some(marks) {
    <i class="bar"><i style.width="{marks.clamp(0, full_marks) * 100 / full_marks}%"></i></i>
  } else {
    <i class="bar hatched"></i>
  }
}
