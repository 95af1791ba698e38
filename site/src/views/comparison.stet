// The roaster's own screen.
import icons { Icon }
import widgets/toasts
import ../store
import ./advice { Advice }
import ./editors { OpenEditor }
import ./journeys { Journeys }
import ./lot_card { LotCard }
import ./priorities { Priorities }
import ./score_chart { ScoreChart }
import ./unsaved_forms { UnsavedForms }
import ./verdict { Verdict }

pub view Comparison() {
  if store.is_unsaved {
    <p class="unsaved" role="alert">
      "Your changes aren't saved. Storage may be full, or this tab out of date. Reloading may help, "
      "but loses those changes."
    </p>
  }
  <main tabindex="-1">
    <Toolbar/>
    if store.is_unreadable {
      <p class="alert warning" role="alert">
        "Your saved lots couldn't be read, so these are the samples."
      </p>
    }
    <UnsavedForms/>
    if store.lots.is_empty() { <NoLots/> } else { <Lots/> }
    <OpenEditor/>
    <toasts.ToastList/>
  </main>
}

view Toolbar() {
  <header>
    <h1>"Coffee lots at the farm"</h1>
    if store.lots.any(lot => lot.is_sample) {
      <button on.click={store.clear_samples()}>"Clear samples"</button>
    }
    <button on.click={editors.open(:order)}>"Your order"</button>
    <button on.click={editors.open(:estimates)}>"Estimates"</button>
    <button on.click={editors.open(:rates)}>"Rates"</button>
    <button class="primary" on.click={editors.open(:new_lot)}>
      <Icon name={icons.plus}/>"Add a lot"
    </button>
  </header>
}

view Lots() {
  if store.is_mixed_with_samples {
    <p class="alert warning" role="alert">"Made-up sample lots are counting against yours."</p>
  }
  <div class="summary">
    <div>
      <Verdict/>
      if store.contenders.first() is some(first)
          and (store.contenders.size > 1 or store.doubt != :settled) {
        <Advice first={first}/>
      }
    </div>
    <ScoreChart/>
  </div>
  <Priorities/>
  <ol class="lots" aria-label="Lots, best first" tabindex="-1">
    for index, lot in store.lots { <LotCard lot={lot} place={index + 1}/> }
  </ol>
  <p class="key">
    "To rank the lots, whatever isn't measured gets half marks. A lot that's “sure to win” comes "
    "first however the measurements turn out."
  </p>
  <Journeys/>
}

view NoLots() {
  <section class="no-lots">
    <img src="branch.svg" alt="" width="200" height="100"/>
    <h2>"What have you been offered?"</h2>
    <p>
      "Add each lot just as its grower prices it: as cherry, parchment or green, in their own unit "
      "and currency. With two or more, you'll see the most that you could pay for each."
    </p>
    <button on.click={store.add_samples()}>"Try four sample lots"</button>
  </section>
}
