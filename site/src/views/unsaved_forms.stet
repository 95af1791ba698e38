// Lists what she has typed and not saved. drafts.UnsavedDrafts can't name a form or open one.
import drafts
import ../rules/measurement { Measurement }
import ../store
import ./draft_names
import ./editors { Editor }

data Form { editor: Editor, draft_name: Text, title: Text }

// Every form that she could open now.
fn forms() -> List<Form> {
  var all: List<Form> = [
    Form { editor: :new_lot, draft_name: draft_names.details(none), title: "A new lot" },
    Form { editor: :order, draft_name: draft_names.order(), title: "Your order" },
    Form { editor: :estimates, draft_name: draft_names.estimates(), title: "Your estimates" },
    Form { editor: :rates, draft_name: draft_names.rates(), title: "Your rates" },
  ]

  for lot in store.lots {
    name = store.name_of(lot)
    all.push(Form {
      editor: :lot(lot.id),
      draft_name: draft_names.details(lot),
      title: "Details of {name}",
    })

    all.push(Form {
      editor: :offer(lot.id),
      draft_name: draft_names.offer(lot),
      title: "Your offer to {name}",
    })

    for measurement in Measurement.all {
      all.push(Form {
        editor: :reading(lot.id, measurement),
        draft_name: draft_names.reading(lot, measurement),
        title: "{measurement.criterion.label} of {name}",
      })
    }
  }

  all
}

pub view UnsavedForms() {
  // Other pages on the same site keep their drafts in the same list.
  foreign = drafts.on_other_screens().map(draft => draft.id)

  for draft in drafts.all key draft.id {
    if not draft.has_form and not foreign.has(draft.id) { <UnsavedForm draft={draft}/> }
  }
}

view UnsavedForm(draft: drafts.Summary) {
  live owner = forms().first_where(it => draft.place.ends_with("#{it.draft_name}"))

  when = if draft.status == :elsewhere { "in another tab" } else { "earlier" }

  <div class="draft">
    if @owner is some(found) { <h2>{found.title}</h2> }
    <p role="alert">"You typed this {when}, and it hasn't been saved."</p>
    <dl>
      for at, field in draft.unshown key at {
        <dt>{field.label}</dt>
        <dd>{field.text}</dd>
      }
    </dl>
    if @owner is some(found) {
      <button
        class="primary"
        aria-label="Continue: {found.title}"
        on.click={editors.open_with_draft(found.editor, draft.id)}
      >
        "Continue"
      </button>
    }
    <button aria-label={@owner.map(it => "Discard: {it.title}")} on.click={drafts.discard(draft)}>
      "Discard"
    </button>
  </div>
}
