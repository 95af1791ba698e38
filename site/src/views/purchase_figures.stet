// What her order would take of one lot, and what that comes to at its asking price.
import ../rules/lot { Lot }
import ../rules/purchase { purchase_of }
import ../store
import ../words

pub view PurchaseFigures(lot: Lot) {
  bags = store.yardstick.order.bags else return
  estimates = store.yardstick.estimates
  bought = purchase_of(estimates, lot, bags)

  <dl class="purchase">
    <div><dt>"Buy"</dt><dd>{words.quantity(bought.quantity, lot.asking.terms.unit)}</dd></div>
    <div>
      <dt>"The grower gets"</dt>
      <dd>{words.amount(bought.payment, lot.asking.terms.currency)}</dd>
    </div>
    <div><dt>"Landed total"</dt><dd>{words.total(bought.landed, estimates.exchange.home)}</dd></div>
  </dl>
}
