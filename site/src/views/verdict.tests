import test_tabs { css, open_tab }
import ../pages { open_with, order_2000_bags }
import ../rules/fixtures { lot_of }

with test_tabs

fn reason(lots: [Lot]) -> List<Text> { open_with(lots).texts(css(".verdict p")) }

test "the verdict names the winner, its bag and its lead" {
  tab = open_tab("/")
  expect tab.is_visible("La Esperanza comes first")
  expect tab.is_visible("$6.10 a bag, and 1.4 points ahead of El Mirador.")
}

test "a tie, a lead of one cent and a lot on its own are each told as they are" {
  expect reason([lot_of(1, 10, 85), lot_of(2, 12, 86)])
    == ["$10.00 a bag, and level with Farm 2, which was added later."]
  expect reason([lot_of(1, 10, 85), lot_of(2, 11.99, 86)])
    == ["$11.99 a bag, and a hair ahead of Farm 1."]
  expect reason([lot_of(1, 10, 85)]) == ["$10.00 a bag. Add another lot to find its ceiling."]
}

test "a lot that's ruled out is never the winner or the runner-up" {
  (budget, verdict, grounds, winners) = each(
    ("9500", "La Esperanza comes first", "$6.10 a bag, and 3.7 points ahead of Los Pinos.", 1),
    ("9000", "Los Pinos comes first", "$5.94 a bag, and no other lot meets your order.", 1),
    ("8000", "No lot meets your order", "Each card says why.", 0),
  )

  tab = open_tab("/")
  order_2000_bags(tab, budget: budget)
  expect tab.texts(css(".verdict > *")) == [verdict, grounds]
  expect tab.count(css(".lot.first")) == winners
}

test "with a budget, a lot on its own needs no other to have a ceiling" {
  tab = open_with([lot_of(1, 10, 85)])
  order_2000_bags(tab, budget: "20000")
  expect tab.texts(css(".verdict p")) == ["$10.00 a bag, and within your budget."]
}
