// Says which lot comes first, and by how much.
import ../rules/lot { Lot }
import ../store
import ../words

pub view Verdict(first: Lot, second: Lot?) {
  bag = words.bag(first, store.yardstick.estimates)

  <div class="verdict" role="status">
    <h2>"{store.name_of(first)} comes first"</h2>
    if second is some(rival) {
      <p>"{bag} a bag, and {lead(first, rival)}."</p>
    } else {
      <p>"{bag} a bag. Add another lot to find its ceiling."</p>
    }
  </div>
}

fn lead(first: Lot, second: Lot) -> Text {
  rival = store.name_of(second)
  margin = store.yardstick.score(first, :middle) - store.yardstick.score(second, :middle)
  if margin == 0 { return "level with {rival}, which was added later" }
  points = words.score(margin, store.yardstick.weights)
  if points == "0.0" { "a hair ahead of {rival}" } else { "{points} points ahead of {rival}" }
}
