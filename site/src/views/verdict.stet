// Says which lot comes first, and by how much.
import ../rules/lot { Lot }
import ../store
import ../words

pub view Verdict() {
  <div class="verdict" role="status">
    if store.contenders.first() is some(first) {
      <h2>"{store.name_of(first)} comes first"</h2>
      <p>{grounds(first)}</p>
    } else {
      <h2>"No lot meets your order"</h2>
      <p>"Each card says why."</p>
    }
  </div>
}

fn grounds(first: Lot) -> Text {
  bag = words.bag(first, store.yardstick.estimates)
  if store.contenders.get(1) is some(rival) {
    "{bag} a bag, and {lead(first, rival)}."
  } else if store.lots.size > 1 {
    "{bag} a bag, and no other lot meets your order."
  } else if store.yardstick.order.budget is not none {
    "{bag} a bag, and within your budget."
  } else {
    "{bag} a bag. Add another lot to find its ceiling."
  }
}

fn lead(first: Lot, second: Lot) -> Text {
  rival = store.name_of(second)
  margin = store.yardstick.score(first, :middle) - store.yardstick.score(second, :middle)
  if margin == 0 { return "level with {rival}, which was added later" }
  points = words.score(margin, store.yardstick)
  if points == "0.0" { "a hair ahead of {rival}" } else { "{points} points ahead of {rival}" }
}
