// The roaster's estimates of her costs, and the ends of her scales.
import calls { Edit }
import drafts
import editing { Draft }
import form_state
import ../rules/costing { Estimates }
import ../rules/scales { Scales }
import ../rules/scoring { Yardstick }
import ../store
import ./draft_names
import ./editors
import ./form_parts { CancelAndSave, Field, FormDialog }

pub view EstimatesForm() {
  var draft = Draft.of(store.yardstick)

  fn save(change: Edit<Yardstick>) {
    entered = form_state.typed(change)
    if not entered.scales.ends_on_the_calendar() {
      fail calls.invalid("Enter an earlier date to arrive by. No lot could be that late.")
    }

    store.set_yardstick(entered)
  }

  home = store.yardstick.estimates.exchange.home.code

  <FormDialog title="Your estimates">
    <form
      edits={edit @draft}
      key="estimates"
      on.submit={
        save(form)
        form.reset()
      }
      on.reset={editors.close()}
    >
      <drafts.Autosave name={draft_names.estimates()}/>
      <CostFields estimates={edit @draft.estimates} home={home}/>
      <ScaleFields scales={edit @draft.scales} home={home}/>
      <p>
        "Cost keeps counting beyond a cheap or a dear bag. Moisture gets full marks from 10 to 11%, "
        "and none at 8 or 13%. Whatever isn't measured counts as half marks."
      </p>
      <footer><CancelAndSave/></footer>
    </form>
  </FormDialog>
}

view CostFields(edit estimates: Draft<Estimates>, home: Str) {
  <fieldset class="fields">
    <legend>"Milling, for each kilogram of green"</legend>
    <Field label="Cherry yield, %">
      <input inputmode="decimal" value={edit @estimates.cherry_yield}/>
    </Field>
    <Field label="Milling cherry, {home}">
      <input inputmode="decimal" value={edit @estimates.cherry_milling}/>
    </Field>
    <Field label="Parchment yield, %">
      <input inputmode="decimal" value={edit @estimates.parchment_yield}/>
    </Field>
    <Field label="Milling parchment, {home}">
      <input inputmode="decimal" value={edit @estimates.parchment_milling}/>
    </Field>
  </fieldset>
  <fieldset class="fields">
    <legend>"Freight and roasting"</legend>
    <Field label="Freight, {home} per kg">
      <input inputmode="decimal" value={edit @estimates.freight}/>
    </Field>
    <Field label="Roasting loss, %">
      <input inputmode="decimal" value={edit @estimates.roast_loss}/>
    </Field>
    <Field label="Bag size, g">
      <input inputmode="numeric" value={edit @estimates.bag_grams}/>
    </Field>
    <Field label="Other costs, {home} a bag">
      <input inputmode="decimal" value={edit @estimates.bagging}/>
    </Field>
  </fieldset>
}

view ScaleFields(edit scales: Draft<Scales>, home: Str) {
  <fieldset class="fields">
    <legend>"Full marks for"</legend>
    <Field label="A great cup"><input inputmode="decimal" value={edit @scales.great_cup}/></Field>
    <Field label="A cheap bag, {home}">
      <input inputmode="decimal" value={edit @scales.cheap_bag}/>
    </Field>
    <Field label="Arriving by"><input type="date" value={edit @scales.needed_by}/></Field>
  </fieldset>
  <fieldset class="fields">
    <legend>"No marks for"</legend>
    <Field label="A poor cup"><input inputmode="decimal" value={edit @scales.poor_cup}/></Field>
    <Field label="A dear bag, {home}">
      <input inputmode="decimal" value={edit @scales.dear_bag}/>
    </Field>
    <Field label="Days late"><input inputmode="numeric" value={edit @scales.days_late}/></Field>
  </fieldset>
}
