// The dialog that's open, if there is one.
import drafts
import ../rules/measurement { Measurement }
import ../store
import ./estimates_form { EstimatesForm }
import ./lot_form { LotForm }
import ./offer_form { OfferForm }
import ./order_form { OrderForm }
import ./rates_form { RatesForm }
import ./reading_form { ReadingForm }

// An editor holds just a lot's id, so it follows the lot if another tab changes or removes it.
pub type Editor =
  | order
  | estimates
  | rates
  | new_lot
  | lot(id: Int)
  | offer(id: Int)
  | reading(id: Int, measurement: Measurement)

var current: Editor? = none

// The id of the draft that she has asked to continue, until its form shows it.
pub var wanted_draft: Text? = none

pub fn open(editor: Editor) { @current = editor }

pub fn open_with_draft(editor: Editor, id: Str) {
  @current = editor
  @wanted_draft = id
}

pub fn close() {
  @current = none
  @wanted_draft = none
}

// A form brings back its latest draft by itself. It only quotes an older one or another tab's, with
// "Continue here" and then "Discard". drafts has no function for the first, so this presses it.
task take_up_draft {
  run while @wanted_draft is not none
  restart on drafts.all

  await next_draw()
  wanted = drafts.all.first_where(draft => draft.id == @wanted_draft and draft.has_form) else return
  if drafts.all.filter(draft => draft.can_continue).find(wanted) is some(at) {
    Window.click_match("dialog .draft button:has(+ button)", at)
    @wanted_draft = none
  } else if wanted.unshown.is_empty() {
    @wanted_draft = none
  }
}

pub view OpenEditor() {
  editor = @current else return

  match editor {
    :order => <OrderForm/>
    :estimates => <EstimatesForm/>
    :rates => <RatesForm/>
    :new_lot => <LotForm lot={none}/>
    :lot(id) => if store.find_lot(id) is some(lot) { <LotForm lot={lot}/> }
    :offer(id) => if store.find_lot(id) is some(lot) { <OfferForm lot={lot}/> }
    :reading(id, measurement) => if store.find_lot(id) is some(lot) {
      <ReadingForm lot={lot} measurement={measurement}/>
    }
  }
}
