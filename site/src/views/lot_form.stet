// Adds a lot, or changes one.
import calls { Edit }
import drafts
import editing { Draft }
import form_state
import ../old_releases/old_drafts { RefillOldNewLot }
import ../rules/lot { Lot }
import ../rules/measurement { Measurement }
import ../rules/money { Currency }
import ../rules/price { Price, Stage, Unit }
import ../store
import ./draft_names
import ./editors
import ./form_parts { CancelAndSave, Field, FormDialog }
import ./lot_entry { EmptiedYield, LotEntry, choose_stage }
import ./reading_form { ReadingField }

pub view LotForm(lot: Lot?) {
  var draft = Draft.of(lot.map(it => LotEntry(it)))
  var new_lots_key: Int? = none

  fn add(entered: LotEntry) { store.add_lot(entered.lot()) }
  fn save(change: Edit<LotEntry>) { store.update_lot(form_state.typed(change).lot()) }

  estimates = store.yardstick.estimates

  <FormDialog title={lot.map(it => store.name_of(it)) else "A new lot"}>
    <form
      edits={edit @draft}
      key={lot?.id else @new_lots_key}
      on.submit={
        if lot is none { add(form) } else { save(form) }
        form.reset()
      }
      on.reset={editors.close()}
    >
      <drafts.Autosave name={draft_names.details(lot)}/>
      <div class="fields">
        <Field label="Farm"><input value={edit @draft.farm} autocomplete="off"/></Field>
        <Field label="Grower"><input value={edit @draft.grower} autocomplete="off"/></Field>
        <Field label="Process and variety"><input value={edit @draft.coffee}/></Field>
      </div>
      <PriceFields
        price={edit @draft.asking}
        emptied={@draft.emptied_yield.value()}
        on.stage={choose_stage(edit @draft, value)}
      />
      <div class="fields">
        <Field label="They have">
          <input inputmode="numeric" aria-describedby="stock-hint" value={edit @draft.stock}/>
        </Field>
        <p id="stock-hint">
          "Counted by the {@draft.asking.terms.unit.value()?.label else "unit that it's priced in"}. "
          "Blank means enough."
        </p>
      </div>
      <fieldset class="fields">
        <legend>"What you know so far"</legend>
        for measurement in Measurement.all {
          <ReadingField readings={edit @draft.readings} measurement={measurement}/>
        }
      </fieldset>
      <fieldset class="fields">
        <legend>"If it differs from your usual estimates"</legend>
        if @draft.asking.terms.stage.value() != :green {
          <Field label="Yield as green, %">
            <input
              inputmode="decimal"
              value={edit @draft.milling_yield}
              on.input={@draft.emptied_yield.set(none)}
            />
          </Field>
        }
        <Field label="Freight, {estimates.exchange.home.code} per kg">
          <input inputmode="decimal" value={edit @draft.freight}/>
        </Field>
      </fieldset>
      <footer>
        if lot is some(saved) {
          <button
            type="button"
            class="aside"
            on.click={
              store.remove_lot(saved)
              form.reset()
            }
          >
            "Remove"
          </button>
        }
        <CancelAndSave/>
      </footer>
    </form>
  </FormDialog>
  if lot is none {
    <RefillOldNewLot draft={edit @draft} form_key={edit @new_lots_key}/>
  }
}

// The terms start blank, since a wrong default would be easy to miss and would spoil every figure.
view PriceFields(edit price: Draft<Price>, emptied: EmptiedYield?, on.stage: Stage?) {
  <fieldset class="fields">
    <legend>"What they ask"</legend>
    <Field label="Price"><input inputmode="decimal" value={edit @price.amount}/></Field>
    <Field label="In">
      <select value={edit @price.terms.currency}>
        <option value=""></option>
        for currency in Currency.all { <option value={currency.name}>{currency.label}</option> }
      </select>
    </Field>
    <Field label="Per">
      <select value={edit @price.terms.unit}>
        <option value=""></option>
        for unit in Unit.all { <option value={unit.name}>{unit.label}</option> }
      </select>
    </Field>
    <div>
      <Field label="Of">
        // This isn't tied to the draft, since what becomes of the yield depends on the old stage.
        <select
          value={@price.terms.stage.value()}
          form-part={edit @price.terms.stage}
          on.change={on.stage(value)}
        >
          <option value=""></option>
          for stage in Stage.all { <option value={stage.name}>{stage.name}</option> }
        </select>
      </Field>
      <p class="emptied-yield" role="status">
        if emptied is some(gone) { {why_emptied(gone)} }
      </p>
    </div>
  </fieldset>
}

fn why_emptied(gone: EmptiedYield) -> Text {
  stage = gone.stage else :green
  why = if stage == :green { "green has none" } else { "{gone.typed} was for {stage.name}" }
  "The yield was emptied, as {why}."
}
