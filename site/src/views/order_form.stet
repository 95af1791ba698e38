// The roaster's order: the bags that she needs, her budget and her limits.
import calls { Edit }
import drafts
import editing { Draft }
import form_state
import ../rules/order { Order }
import ../store
import ./draft_names
import ./editors
import ./form_parts { CancelAndSave, Field, FormDialog }

pub view OrderForm() {
  var draft = Draft.of(store.yardstick.order)

  fn save(change: Edit<Order>) { store.set_order(form_state.typed(change)) }

  home = store.yardstick.estimates.exchange.home.code

  <FormDialog title="Your order">
    <form
      edits={edit @draft}
      key="order"
      on.submit={
        save(form)
        form.reset()
      }
      on.reset={editors.close()}
    >
      <drafts.Autosave name={draft_names.order()}/>
      <fieldset class="fields">
        <legend>"What you need"</legend>
        <Field label="Bags needed"><input inputmode="numeric" value={edit @draft.bags}/></Field>
        <Field label="Budget, {home}">
          <input inputmode="decimal" value={edit @draft.budget}/>
        </Field>
      </fieldset>
      <fieldset class="fields">
        <legend>"Your limits"</legend>
        <Field label="Lowest cupping score">
          <input inputmode="decimal" value={edit @draft.lowest_cup}/>
        </Field>
        <Field label="Highest moisture, %">
          <input inputmode="decimal" value={edit @draft.highest_moisture}/>
        </Field>
        <Field label="Last arrival date">
          <input type="date" value={edit @draft.last_arrival}/>
        </Field>
      </fieldset>
      <p>
        "Leave any of them blank. The budget covers the coffee, milling and freight, but not bagging."
      </p>
      <footer><CancelAndSave/></footer>
    </form>
  </FormDialog>
}
