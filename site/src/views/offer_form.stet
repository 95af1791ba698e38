// Sets the roaster's offer for a lot. It never starts from her ceiling, which the grower would
// then be shown.
import calls { Edit }
import drafts
import editing { Draft }
import form_state
import ../rules/ceiling { ceiling_of }
import ../rules/lot { Lot }
import ../rules/money { Amount }
import ../rules/purchase { purchase_of }
import ../rules/ruling { meets_order }
import ../rules/slip { gives_ceiling_away }
import ../store
import ../words
import ./draft_names
import ./editors
import ./form_parts { CancelAndSave, Field, FormDialog }

// It's all in the draft, so that all of it outlasts a reload. Stored drafts go by these names, so
// don't change them (old_releases/README.md).
data OfferEntry { offer: Amount?, is_agreed: Bool = false, saved: Lot }

pub view OfferForm(lot: Lot) {
  var draft = Draft.of(OfferEntry { offer: lot.offer, saved: lot })

  fn save(change: Edit<OfferEntry>) {
    entered = form_state.typed(change)
    offered = Lot { ..entered.saved, offer: entered.offer }
    if entered.is_agreed { store.agree_on(offered) } else { store.update_lot(offered) }
  }

  terms = lot.asking.terms

  <FormDialog title="Your offer to {store.name_of(lot)}">
    <form
      edits={edit @draft}
      key={lot.id}
      on.submit={
        save(form)
        form.reset()
      }
      on.reset={editors.close()}
    >
      <drafts.Autosave name={draft_names.offer(lot)}/>
      <p>"They ask {words.amount(lot.asking.amount, terms.currency)} {words.terms(terms)}."</p>
      if lot.earlier_offer is some(earlier) { <EarlierOffer lot={lot} amount={earlier}/> }
      <Field label="Your offer, {terms.currency.code}">
        <input inputmode="decimal" value={edit @draft.offer}/>
      </Field>
      <p class="preview" class.with-total={store.yardstick.order.bags is not none} role="status">
        if @draft.offer.value() is some(amount) {
          {preview(lot, amount)}
          if landed_total(lot, amount) is some(total) { " Your order lands at {total}." }
        }
      </p>
      <label class="agreed">
        // drafts won't put back a change to a disabled field, so that one isn't tied to the draft.
        if @draft.offer.value() is none {
          <input type="checkbox" checked={@draft.is_agreed.value() == true} disabled/>
        } else {
          <input type="checkbox" checked={edit @draft.is_agreed}/>
        }
        "They've agreed, so make this their price"
      </label>
      <footer><CancelAndSave/></footer>
    </form>
  </FormDialog>
}

view EarlierOffer(lot: Lot, amount: Amount) {
  <p class="earlier-offer">
    "Your earlier offer was {words.amount(amount, lot.asking.terms.currency)}."
    if gives_ceiling_away(store.yardstick, store.lots, lot, amount) {
      " That's your ceiling, so the grower won't see it."
    }
  </p>
}

fn preview(lot: Lot, amount: Amount) -> Text {
  most = ceiling_of(store.yardstick, store.lots, lot, :middle)
  bag = words.bag(lot.priced_at(amount), store.yardstick.estimates)
  if gives_ceiling_away(store.yardstick, store.lots, lot, amount) {
    "That's {bag} a bag. It's exactly your ceiling, so change it to show the grower."
  } else if most.allows(amount) {
    "That's {bag} a bag, and the lot would come first."
  } else if meets_order(store.yardstick, lot.priced_at(amount)) {
    "That's {bag} a bag, and another lot would win."
  } else {
    "That's {bag} a bag, and the lot would be ruled out."
  }
}

fn landed_total(lot: Lot, amount: Amount) -> Text? {
  estimates = store.yardstick.estimates
  bought = purchase_of(estimates, lot.priced_at(amount), try store.yardstick.order.bags)
  words.total(bought.landed, estimates.exchange.home)
}
