import test_tabs { css, open_tab }
import ../pages { open_with }
import ../rules/fixtures { lot_of }

with test_tabs

fn reason(lots: [Lot]) -> List<Text> { open_with(lots).texts(css(".verdict p")) }

test "the verdict names the winner, its bag and its lead" {
  tab = open_tab("/")
  expect tab.is_visible("La Esperanza comes first")
  expect tab.is_visible("$6.10 a bag, and 1.4 points ahead of El Mirador.")
}

test "a tie, a lead of one cent and a lot on its own are each told as they are" {
  expect reason([lot_of(1, 10, 85), lot_of(2, 12, 86)])
    == ["$10.00 a bag, and level with Farm 2, which was added later."]
  expect reason([lot_of(1, 10, 85), lot_of(2, 11.99, 86)])
    == ["$11.99 a bag, and a hair ahead of Farm 1."]
  expect reason([lot_of(1, 10, 85)]) == ["$10.00 a bag. Add another lot to find its ceiling."]
}
