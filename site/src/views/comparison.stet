// The roaster's own screen.
import ../store
import ./lot_card { LotCard }

pub view Comparison() {
  <main>
    <header>
      <h1>"Coffee lots at the farm"</h1>
    </header>
    <ol class="lots" aria-label="Lots, best first" tabindex="-1">
      for index, lot in store.lots { <LotCard lot={lot} place={index + 1}/> }
    </ol>
  </main>
}
