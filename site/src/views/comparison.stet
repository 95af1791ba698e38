// The roaster's own screen.
import ../store
import ./lot_card { LotCard }
import ./priorities { Priorities }

pub view Comparison() {
  <main>
    <header>
      <h1>"Coffee lots at the farm"</h1>
    </header>
    <Priorities/>
    <ol class="lots" aria-label="Lots, best first" tabindex="-1">
      for index, lot in store.lots { <LotCard lot={lot} place={index + 1}/> }
    </ol>
  </main>
}
