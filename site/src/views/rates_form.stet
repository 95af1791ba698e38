// The exchange rates, and the currency that the roaster counts in.
import calls { Edit }
import drafts
import editing { Draft }
import form_state
import ../rules/money { Currency, Exchange }
import ../store
import ./draft_names
import ./editors
import ./form_parts { CancelAndSave, Field, FormDialog }

pub view RatesForm() {
  var draft = Draft.of(store.yardstick.estimates.exchange)

  fn save(change: Edit<Exchange>) {
    store.set_exchange(form_state.typed(change)) catch _ {
      fail calls.invalid("Your costs can't be converted at that rate. Check it, and try again.")
    }
  }

  <FormDialog title="Exchange rates">
    <form
      edits={edit @draft}
      key="rates"
      on.submit={
        save(form)
        form.reset()
      }
      on.reset={editors.close()}
    >
      <drafts.Autosave name={draft_names.rates()}/>
      <Field label="Your own currency">
        <select value={edit @draft.home}>
          for currency in Currency.all { <option value={currency.name}>{currency.label}</option> }
        </select>
      </Field>
      <p>
        "The rates start as rough samples, and never update themselves. Enter the ones that you get."
      </p>
      <fieldset class="fields">
        <legend>"One US dollar buys"</legend>
        for index, rate in @draft.rates {
          <Field label={rate.currency.value()?.label else ""}>
            <input inputmode="decimal" value={edit @draft.rates[index].per_dollar}/>
          </Field>
        }
      </fieldset>
      <footer><CancelAndSave/></footer>
    </form>
  </FormDialog>
}
