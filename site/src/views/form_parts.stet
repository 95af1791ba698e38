// What all of the forms have in common. Each keeps a draft on the device until it's reset, which
// also closes it. So Save, Cancel and Escape all end in a reset.
import widgets/dialog

// A tap outside doesn't close it, since the hand that holds a tablet keeps brushing its edge.
pub view FormDialog(title: Str, children: view()) {
  <dialog.AlertDialog aria-label={title} on.close={Window.click_match("#cancel", 0)}>
    <h2>{title}</h2>
    children()
  </dialog.AlertDialog>
}

// A field's message is put after its label, so the div keeps the two in one cell of a grid.
pub view Field(label: Str, children: view()) {
  <div><label>{label} children()</label></div>
}

pub view CancelAndSave() {
  <button type="button" id="cancel" on.click={form.reset()}>"Cancel"</button>
  <button class="primary">"Save"</button>
}
