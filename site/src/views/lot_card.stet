// One lot's column: who offers it, the most that it's worth, and what's known about it.
import icons { Icon }
import ../rules/ceiling { ceiling_of }
import ../rules/lot { Lot }
import ../rules/money { Amount, max_amount }
import ../store
import ../words
import ./editors
import ./facts { Facts }
import ./purchase_figures { PurchaseFigures }
import ./reasons { Reasons }

pub view LotCard(lot: Lot, place: Int) {
  name = store.name_of(lot)

  <li class="lot" class.first={store.contenders.first()?.id == lot.id}>
    <header>
      <span class="place">"{place}"</span>
      <h2>{name}</h2>
      <button class="plain" aria-label="Edit {name}" on.click={editors.open(:lot(lot.id))}>
        <Icon name={icons.pencil}/>
      </button>
      <p class="about">{words.details([lot.grower, lot.coffee])}</p>
      if lot.is_sample { <p class="sample">"Sample"</p> }
    </header>
    <div>
      <CeilingFigure lot={lot}/>
      <Reasons lot={lot}/>
    </div>
    <Bargaining lot={lot}/>
    <div><PurchaseFigures lot={lot}/></div>
    <Facts lot={lot}/>
  </li>
}

view CeilingFigure(lot: Lot) {
  live likely = ceiling_of(store.yardstick, store.lots, lot, :middle)
  live sure = ceiling_of(store.yardstick, store.lots, lot, :worst)

  currency = lot.asking.terms.currency
  terms = words.terms(lot.asking.terms)

  <div class="ceiling">
    match @likely {
      :up_to(most) => <ComesFirst how="up to" price={words.amount(most, currency)}/>
      :off_the_scale => <ComesFirst how="even at" price={words.amount(max_amount, currency)}/>
      :any_price => <ComesFirst how="at" price="any price"/>
      :no_price => <ComesFirst how="at" price="no price"/>
      :ruled_out => <p class="most">"Out at any price"</p>
    }
    if @likely != :ruled_out { <p class="terms">{terms}</p> }
    if @likely.is_set_by_budget(store.yardstick, lot) { <p class="capped">"Set by your budget"</p> }
    <p class="asking">
      "Asks {words.amount(lot.asking.amount, currency)}"
      if @likely is :up_to(most) { " · " <strong>{room(lot, most)}</strong> }
      if @likely == :ruled_out { " {terms}" }
    </p>
    if @sure is :up_to(safe) and @sure != @likely {
      <p class="sure">"Sure to win up to {words.amount(safe, currency)}"</p>
    }
  </div>
}

view ComesFirst(how: Str, price: Str) {
  <p class="most">"Comes first {how} " <b style.--characters={price.char_count()}>{price}</b></p>
}

fn room(lot: Lot, most: Amount) -> Text {
  difference = words.amount((most - lot.asking.amount).abs(), lot.asking.terms.currency)
  if most < lot.asking.amount { "{difference} over" } else { "{difference} to spare" }
}

view Bargaining(lot: Lot) {
  name = store.name_of(lot)
  offer = lot.offer.map(amount => words.amount(amount, lot.asking.terms.currency))

  <div class="bargaining">
    <button
      aria-label="Offer to {name}: {offer else "none"}"
      on.click={editors.open(:offer(lot.id))}
    >
      if offer is some(written) {
        "Your offer " <b class="offer">{written}</b>
      } else {
        "Make an offer"
      }
    </button>
    <button
      class="show"
      aria-label="Show grower at {name}"
      on.click={if not store.show_grower(lot.id) { editors.open(:offer(lot.id)) }}
    >
      "Show grower"
    </button>
  </div>
}
