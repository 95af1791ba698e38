// The screen that a grower sees. Nothing in this folder imports the store, so all that it can draw
// is the slip that it's handed, and that a save has failed.
import storage
import ../rules/slip { Slip }
import ../words
import ./hold_button { HoldButton }
import ./language { Language }

pub view GrowerView(slip: Slip, is_unsaved: Bool, on.leave) {
  live chosen = storage.slot("coffee-lots-language", Language.en, shows_notice: false)

  language = @chosen.value
  terms = slip.asking.terms

  <main tabindex="-1" autofocus>
    <article lang={language.name}>
      <img src="branch.svg" alt="" width="200" height="100"/>
      <h1>{slip.farm}</h1>
      <p>{words.details([slip.grower, slip.coffee])}</p>
      <dl>
        <dt>{language.say(:our_offer)}</dt>
        if slip.offer is some(amount) {
          <dd class="amount">{language.amount(amount, terms.currency)}</dd>
          <dd>{language.terms(terms)}</dd>
          if slip.earlier_offer is some(earlier) {
            <dd class="earlier">
              "{language.say(:earlier_offer)} "
              <b>{language.amount(earlier, terms.currency)}</b>
            </dd>
          }
        } else {
          <dd class="undecided">{language.say(:to_be_agreed)}</dd>
        }
      </dl>
      if slip.offer is some(amount) and slip.quantity is some(quantity) {
        <dl class="deal">
          <div>
            <dt>{language.say(:quantity)}</dt>
            <dd>{language.quantity(quantity, terms.unit)}</dd>
          </div>
          <div>
            <dt>{language.say(:total)}</dt>
            <dd>{language.amount(amount * quantity, terms.currency)}</dd>
          </div>
        </dl>
      }
      <p>
        "{language.say(:your_price)} "
        <b>{language.amount(slip.asking.amount, terms.currency)}</b>
        " {language.terms(terms)}"
      </p>
    </article>
    <footer>
      <div class="languages" role="group" aria-label="Language">
        for choice in Language.all {
          <button
            lang={choice.name}
            aria-pressed={choice == language}
            on.click={@chosen.set(choice)}
          >
            {choice.label}
          </button>
        }
      </div>
      if is_unsaved or @chosen.has_failed {
        <p role="alert">"Your changes couldn't be saved on this device."</p>
      }
      <HoldButton on.held={on.leave()}>"Hold to go back"</HoldButton>
    </footer>
  </main>
}
