// drafts keeps a new lot whole, so it can't put back one from before its form last gained a
// field. It still quotes each field by its label, and this enters those again.
import drafts
import editing { Draft, enter }
import ../rules/lot { Fit }
import ../rules/money { Currency }
import ../rules/price { Unit }
import ./lot_entry { LotEntry }

// A draft that the open form can only quote. If she asked to continue one, it has to be that one.
pub fn find(all: [drafts.Summary], asked_for: Text?) -> drafts.Summary? {
  all.first_where(
    it => it.has_form
      and not it.can_continue
      and not it.unshown.is_empty()
      and (asked_for is none or asked_for == it.id)
  )
}

// Returns whether every field found its place.
pub fn refill(edit lot: Draft<LotEntry?>, fields: [drafts.Field], home: Currency) -> Bool {
  for field in fields {
    text = field.text
    match field.label {
      "Farm" => enter(edit lot.farm, text)
      "Grower" => enter(edit lot.grower, text)
      "Process and variety" => enter(edit lot.coffee, text)
      "Price" => enter(edit lot.asking.amount, text)
      "In" => {
        currency = Currency.all.first_where(it => it.label == text) else return false
        lot.asking.terms.currency.set(currency)
      }
      "Per" => {
        unit = Unit.all.first_where(it => it.label == text) else return false
        lot.asking.terms.unit.set(unit)
      }
      "Of" => enter(edit lot.asking.terms.stage, text)
      "They have" => enter(edit lot.stock, text)
      "Cupping score" => enter(edit lot.readings.cup, text)
      "Moisture when dried, %" => enter(edit lot.readings.moisture, text)
      "Reaches your roastery" => enter(edit lot.readings.arrival, text)
      "Fit with your blend" => {
        fit = Fit.all.first_where(it => it.label == text) else return false
        lot.readings.fit.set(fit)
      }
      "Yield as green, %" => enter(edit lot.milling_yield, text)
      label if label == "Freight, {home.code} per kg" => enter(edit lot.freight, text)
      else => return false
    }
  }

  true
}
