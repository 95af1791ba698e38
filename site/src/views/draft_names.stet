// The name that each form keeps its draft under. A name says what the form's amounts are counted
// in, so a draft isn't brought back once they would mean something else.
import ../old_releases/old_drafts { name_in_use }
import ../rules/lot { Lot }
import ../rules/measurement { Measurement }
import ../store
import ../words

pub fn estimates() -> Text { name_in_use("estimates in {home()}", "estimates") }
pub fn order() -> Text { "order in {home()}" }
pub fn rates() -> Text { "rates" }
pub fn offer(lot: Lot) -> Text { "offer {lot.id} in {terms(lot)}" }
pub fn reading(lot: Lot, measurement: Measurement) -> Text { "{measurement.name} {lot.id}" }

pub fn details(lot: Lot?) -> Text {
  saved = lot else return "lot 0 in {home()}"
  name_in_use("lot {saved.id} in {home()} asking {terms(saved)}", "lot {saved.id} in {home()}")
}

fn home() -> Text { store.yardstick.estimates.exchange.home.code }

fn terms(lot: Lot) -> Text {
  "{lot.asking.terms.currency.code} {words.terms(lot.asking.terms)}"
}
