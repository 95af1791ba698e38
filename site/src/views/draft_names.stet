// The name that each form keeps its draft under. A name says what the form's amounts are counted
// in, so a draft isn't brought back once they would mean something else.
import drafts
import ../rules/lot { Lot }
import ../rules/target { Measurement }
import ../store
import ../words

pub fn estimates() -> Text { extended("estimates", "in {home()}") }
pub fn order() -> Text { "order in {home()}" }
pub fn rates() -> Text { "rates" }
pub fn offer(lot: Lot) -> Text { "offer {lot.id} in {terms(lot)}" }
pub fn reading(lot: Lot, measurement: Measurement) -> Text { "{measurement.name} {lot.id}" }

pub fn details(lot: Lot?) -> Text {
  saved = lot else return "lot 0 in {home()}"
  extended("lot {saved.id} in {home()}", "asking {terms(saved)}")
}

// An earlier version kept drafts under the short name, and she can still finish those.
fn extended(short: Str, more: Str) -> Text {
  if drafts.exists(short) { short } else { "{short} {more}" }
}

fn home() -> Text { store.yardstick.estimates.exchange.home.code }

fn terms(lot: Lot) -> Text {
  "{lot.asking.terms.currency.code} {words.terms(lot.asking.terms)}"
}
