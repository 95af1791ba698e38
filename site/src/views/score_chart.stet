// Every lot's score on one line, so that it's plain where their ranges overlap.
import ../rules/lot { Lot }
import ../rules/ruling { meets_order }
import ../rules/scoring { Outlook }
import ../store
import ../words

// More rows would push the ceilings off a tablet's screen. If there are more lots, the button that
// shows them all takes the place of one row.
const most_rows = 6

// The scores at the two ends of the line.
data Axis { low: F64, high: F64 }

fn Axis.percent(self, points: F64) -> F64 { (points - @low) * 100.0 / (@high - @low) }

fn points_of(lot: Lot, outlook: Outlook) -> F64 {
  words.out_of_100(store.yardstick.score(lot, outlook), store.yardstick)
}

// The ends are the nearest tens that leave some room beyond every range.
fn axis_for(lots: [Lot]) -> Axis {
  lowest = lots.map(lot => points_of(lot, :worst)).min() else 0.0
  highest = lots.map(lot => points_of(lot, :best)).max() else 0.0
  Axis { low: (lowest / 10.0).ceil() * 10.0 - 10.0, high: (highest / 10.0).floor() * 10.0 + 10.0 }
}

pub view ScoreChart() {
  var shows_all = false
  live axis = axis_for(store.lots)

  leading = if store.lots.size > most_rows { most_rows - 1 } else { store.lots.size }
  charted = if @shows_all { store.lots.size } else { leading }
  more = store.lots.size - leading

  <div>
    <figure aria-label="Scores">
      for lot in store.lots[..charted] { <ScoreLine lot={lot} axis={@axis}/> }
      <figcaption>
        <span class="limit">{@axis.low.to_fixed(0)}</span>
        <span><i class="hatched"></i>" not measured yet"</span>
        <span class="limit">{@axis.high.to_fixed(0)}</span>
      </figcaption>
    </figure>
    if more > 0 {
      <button aria-expanded={@shows_all} on.click={@shows_all = not @shows_all}>
        if @shows_all { "Show only the first {leading}" } else { "Show {more} more lots" }
      </button>
    }
  </div>
}

view ScoreLine(lot: Lot, axis: Axis) {
  fn written(outlook: Outlook) -> Text {
    words.score(store.yardstick.score(lot, outlook), store.yardstick)
  }

  from = axis.percent(points_of(lot, :worst))
  to = axis.percent(points_of(lot, :best))
  is_out = not meets_order(store.yardstick, lot)

  <div class="score-line" class.out={is_out}>
    <span class="farm">{store.name_of(lot)}</span>
    <span class="track">
      if from < to {
        <i class="range hatched" style.left="{from}%" style.width="{to - from}%"></i>
      }
      <i class="dot" style.left="{axis.percent(points_of(lot, :middle))}%"></i>
    </span>
    <b class="score">{written(:middle)}</b>
    <div class="remarks">
      if from < to {
        <span class="ends">"{written(:worst)} to {written(:best)}"</span>
      }
      if is_out { <span class="mark">"Ruled out"</span> }
    </div>
  </div>
}
