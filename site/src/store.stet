// The page's state, which is saved in the browser and is the same in every tab.
import locale
import storage
import time
import widgets/toasts
import ./old_releases/old_trips
import ./rules/converting
import ./rules/doubt { doubt_about }
import ./rules/lot { Lot }
import ./rules/money { Currency, Exchange }
import ./rules/order { Order }
import ./rules/ranking
import ./rules/ruling { meets_order }
import ./rules/samples
import ./rules/scoring { Criterion, Yardstick }
import ./rules/slip { Slip }
import ./words

const samples_removed = "Removed the sample lots."

var opened_on = locale.local_date(Clock.now()) else time.date(Clock.now())

// This area outlasts a browser that's killed, as it is when a tablet overheats or runs flat.
live trip = storage.slot(
  "coffee-lots",
  samples.sample_trip(@opened_on),
  from_text: old_trips.read_trip,
  area: :unsent,
  shows_notice: false,
)

// A slip that there was no room to save with the trip. Each tab has an allowance of its own.
live unsaved_slip = storage.slot<Slip?>("coffee-lots-slip", none, area: :tab, shows_notice: false)

pub live is_unreadable = @trip.is_unreadable

// Both screens draw this, since the slot's own notice can be dismissed while it's still true.
pub live is_unsaved = @trip.has_failed

pub live yardstick = @trip.value.yardstick
pub live shown = @trip.value.shown else @unsaved_slip.value

// The best lot comes first, and those that are ruled out come last.
pub live lots = ranking.ranked(@yardstick, @trip.value.lots)
pub live contenders = @lots.filter(lot => meets_order(@yardstick, lot))
pub live is_mixed_with_samples = samples.are_mixed(@trip.value.lots)
pub live doubt = doubt_about(@trip.value)

pub fn find_lot(id: Int) -> Lot? { @trip.value.find(id) }
pub fn name_of(lot: Lot) -> Text { words.name(lot, @lots) }

pub fn add_samples() { @trip.change(it => samples.add_samples(edit it)) }
pub fn update_lot(lot: Lot) { @trip.change(it => it.update(lot)) }
pub fn agree_on(lot: Lot) { @trip.change(it => it.agree(lot)) }

pub fn add_lot(lot: Lot) {
  offer_undo(@trip.change(it => samples.add_own(edit it, lot)), samples_removed)
}

pub fn clear_samples() {
  offer_undo(@trip.change(it => it.remove_samples()), samples_removed)
}

pub fn remove_lot(lot: Lot) {
  notice = "Removed {name_of(lot)}."
  @trip.change(it => it.remove(lot.id))
  offer_undo([lot], notice)
}

action offer_undo(removed: List<Lot>, notice: Text) {
  overlap if running

  if removed.is_empty() { return }
  home = @yardstick.estimates.exchange.home
  if await toasts.show_with_button(notice, "Undo") {
    for lot in removed { put_back(lot, home) }
  }
}

fn put_back(lot: Lot, counted_in: Currency) {
  is_whole = @trip.change(it => {
    samples.remove_twin(edit it, lot)
    converting.put_back(edit it, lot, counted_in)
  })

  if not is_whole {
    name = name_of(lot)
    warning = "The freight for {name} couldn't be converted, so it has your usual freight."
    toasts.show(warning, kind: :warning, duration: 0s)
  }
}

pub fn set_yardstick(changed: Yardstick) { @trip.change(it => it.yardstick = copy changed) }
pub fn set_order(changed: Order) { @trip.change(it => it.yardstick.order = copy changed) }

pub fn set_exchange(exchange: Exchange) {
  @trip.change(it => it = converting.with_exchange(it, exchange))
}

pub fn step_weight(criterion: Criterion, step: Int) {
  @trip.change(it => {
    if it.yardstick.weights.stepped(criterion, step) is some(weights) {
      it.yardstick.weights = weights
    }
  })
}

// Returns false if the slip is held back.
pub fn show_grower(id: Int) -> Bool {
  is_shown = @trip.change(it => it.show(id))
  if @trip.has_failed { @unsaved_slip.set(@trip.value.shown) }
  is_shown
}

pub fn stop_showing() {
  @trip.change(it => it.stop_showing())
  @unsaved_slip.set(none)
}
