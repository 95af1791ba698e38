// The roaster's own screen.
import icons { Icon }
import widgets/toasts
import ../store
import ./advice { Advice }
import ./editors { OpenEditor }
import ./lot_card { LotCard }
import ./priorities { Priorities }
import ./score_chart { ScoreChart }
import ./verdict { Verdict }

pub view Comparison() {
  <main>
    <header>
      <h1>"Coffee lots at the farm"</h1>
      <button class="primary" on.click={editors.open(:new_lot)}>
        <Icon name={icons.plus}/>"Add a lot"
      </button>
    </header>
    if store.lots.first() is some(first) {
      <div class="summary">
        <div>
          <Verdict first={first} second={store.lots.get(1)}/>
          if store.lots.size > 1 { <Advice first={first}/> }
        </div>
        <ScoreChart/>
      </div>
    }
    <Priorities/>
    <ol class="lots" aria-label="Lots, best first" tabindex="-1">
      for index, lot in store.lots { <LotCard lot={lot} place={index + 1}/> }
    </ol>
    <OpenEditor/>
    <toasts.ToastList/>
  </main>
}
