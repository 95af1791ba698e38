// Every reason that a lot can't meet her order.
import locale
import ../rules/lot { Lot }
import ../rules/ruling { Reason, reasons_against }
import ../store
import ../words

pub view Reasons(lot: Lot) {
  reasons = reasons_against(store.yardstick, lot)

  if reasons.is_empty() { return }

  <div class="reasons">
    <h3>"Ruled out"</h3>
    for at, reason in reasons key at { <p>{written(reason, lot)}</p> }
  </div>
}

fn written(reason: Reason, lot: Lot) -> Text {
  (unit, home) = (lot.asking.terms.unit, store.yardstick.estimates.exchange.home)
  match reason {
    :too_little(stock, needed) =>
      "They have {words.quantity(stock, unit)}, and you need {words.quantity(needed, unit)}."
    :over_budget(landed, budget) =>
      "Lands at {words.total(landed, home)}, over your budget of {words.amount(budget, home)}."
    :poor_cup(cup, lowest) => "Cups at {cup}, under your lowest of {lowest}."
    :too_wet(moisture, highest) => "Moisture is {moisture}%, over your highest of {highest}%."
    :too_late(arrival, last) =>
      "Arrives {locale.date(arrival)}, after your last date of {locale.date(last)}."
  }
}
