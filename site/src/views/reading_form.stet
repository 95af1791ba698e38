// Takes one measurement of a lot.
import calls { Edit }
import drafts
import editing { Draft }
import form_state
import ../rules/lot { Fit, Lot, Readings }
import ../rules/measurement { Measurement }
import ../store
import ./draft_names
import ./editors
import ./form_parts { CancelAndSave, Field, FormDialog }

pub view ReadingForm(lot: Lot, measurement: Measurement) {
  var draft = Draft.of(lot)

  fn save(change: Edit<Lot>) { store.update_lot(form_state.typed(change)) }

  <FormDialog title="{measurement.criterion.label} of {store.name_of(lot)}">
    <form
      edits={edit @draft}
      key={lot.id}
      on.submit={
        save(form)
        form.reset()
      }
      on.reset={editors.close()}
    >
      <drafts.Autosave name={draft_names.reading(lot, measurement)}/>
      <ReadingField readings={edit @draft.readings} measurement={measurement}/>
      <p>"Leave it blank if you don't know yet."</p>
      <footer><CancelAndSave/></footer>
    </form>
  </FormDialog>
}

pub view ReadingField(edit readings: Draft<Readings>, measurement: Measurement) {
  match measurement {
    :cup => <Field label="Cupping score">
      <input inputmode="decimal" value={edit @readings.cup}/>
    </Field>
    :moisture => <Field label="Moisture when dried, %">
      <input inputmode="decimal" value={edit @readings.moisture}/>
    </Field>
    :arrival => <Field label="Reaches your roastery">
      <input type="date" value={edit @readings.arrival}/>
    </Field>
    :fit => <Field label="Fit with your blend">
      <select value={edit @readings.fit}>
        <option value=""></option>
        for fit in reverse Fit.all { <option value={fit.name}>{fit.label}</option> }
      </select>
    </Field>
  }
}
