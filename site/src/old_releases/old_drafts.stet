// Lets her finish a form that an old release kept half-filled.
import drafts
import editing { Draft, enter }
import ../rules/lot { Fit }
import ../rules/money { Currency }
import ../rules/price { Unit }
import ../store
import ../views/editors
import ../views/lot_entry { LotEntry }

// Release 269de2d left the currency out of the name of a draft of her estimates, and the terms out
// of that of a lot's details. The form goes by the old name for as long as such a draft is left.
pub fn name_in_use(name: Str, old_name: Str) -> Text {
  if drafts.exists(old_name) { old_name } else { name }
}

// drafts keeps a new lot whole, and releases from 269de2d to 4b2ea4c kept it as a Lot, which the
// form can't take back. It's still quoted, field by field, so this enters those fields again.
// It draws nothing.
pub view RefillOldNewLot(edit draft: Draft<LotEntry?>, edit form_key: Int?) {
  var asked_for = editors.wanted_draft

  task enter_again {
    restart on drafts.all

    stuck = only_quoted(drafts.all, @asked_for) else return

    // The form may hold another lot. If she asked for this one, a new key sets the other aside.
    // A key is stored with its draft, so this one can't change.
    if @draft.is_on() {
      if @asked_for is none { return }
      @form_key = 0
      await next_draw()
      if @draft.is_on() { return }
    }

    home = store.yardstick.estimates.exchange.home
    if refill(edit @draft, stuck.unshown, home) { drafts.discard(stuck) }
  }
}

// A draft that the open form can only quote. If she asked to continue one, it has to be that one.
fn only_quoted(all: [drafts.Summary], asked_for: Text?) -> drafts.Summary? {
  all.first_where(
    it => it.has_form
      and not it.can_continue
      and not it.unshown.is_empty()
      and (asked_for is none or asked_for == it.id)
  )
}

// Returns whether every field found its place.
fn refill(edit lot: Draft<LotEntry?>, fields: [drafts.Field], home: Currency) -> Bool {
  for field in fields {
    text = field.text
    match field.label {
      "Farm" => enter(edit lot.farm, text)
      "Grower" => enter(edit lot.grower, text)
      "Process and variety" => enter(edit lot.coffee, text)
      "Price" => enter(edit lot.asking.amount, text)
      "In" => {
        currency = Currency.all.first_where(it => it.label == text) else return false
        lot.asking.terms.currency.set(currency)
      }
      "Per" => {
        unit = Unit.all.first_where(it => it.label == text) else return false
        lot.asking.terms.unit.set(unit)
      }
      "Of" => enter(edit lot.asking.terms.stage, text)
      "They have" => enter(edit lot.stock, text)
      "Cupping score" => enter(edit lot.readings.cup, text)
      "Moisture when dried, %" => enter(edit lot.readings.moisture, text)
      "Reaches your roastery" => enter(edit lot.readings.arrival, text)
      "Fit with your blend" => {
        fit = Fit.all.first_where(it => it.label == text) else return false
        lot.readings.fit.set(fit)
      }
      "Yield as green, %" => enter(edit lot.milling_yield, text)
      label if label == "Freight, {home.code} per kg" => enter(edit lot.freight, text)
      else => return false
    }
  }

  true
}
