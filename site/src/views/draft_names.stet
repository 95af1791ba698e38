// The name that each form keeps its draft under. A name says what the form's amounts are counted
// in, so a draft isn't brought back once they would mean something else.
import ../rules/lot { Lot }
import ../rules/target { Measurement }
import ../store
import ../words

pub fn estimates() -> Text { "estimates" }
pub fn rates() -> Text { "rates" }
pub fn details(lot: Lot?) -> Text { "lot {lot?.id else 0} in {home()}" }
pub fn offer(lot: Lot) -> Text { "offer {lot.id} in {terms(lot)}" }
pub fn reading(lot: Lot, measurement: Measurement) -> Text { "{measurement.name} {lot.id}" }

fn home() -> Text { store.yardstick.estimates.exchange.home.code }
fn terms(lot: Lot) -> Text { "{lot.asking.terms.currency.code} {words.terms(lot.asking.terms)}" }
