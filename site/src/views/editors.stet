// The dialog that's open, if there is one.
import ../rules/target { Measurement }
import ../store
import ./estimates_form { EstimatesForm }
import ./lot_form { LotForm }
import ./offer_form { OfferForm }
import ./rates_form { RatesForm }
import ./reading_form { ReadingForm }

// An editor holds just a lot's id, so it follows the lot if another tab changes or removes it.
pub type Editor =
  | estimates
  | rates
  | new_lot
  | lot(id: Int)
  | offer(id: Int)
  | reading(id: Int, measurement: Measurement)

var current: Editor? = none

pub fn open(editor: Editor) { @current = editor }
pub fn close() { @current = none }

pub view OpenEditor() {
  editor = @current else return

  match editor {
    :estimates => <EstimatesForm/>
    :rates => <RatesForm/>
    :new_lot => <LotForm lot={none}/>
    :lot(id) => if store.find_lot(id) is some(lot) { <LotForm lot={lot}/> }
    :offer(id) => if store.find_lot(id) is some(lot) { <OfferForm lot={lot}/> }
    :reading(id, measurement) => if store.find_lot(id) is some(lot) {
      <ReadingForm lot={lot} measurement={measurement}/>
    }
  }
}
