import test_tabs { BrowserTab, css, open_tab }
import ../helpers { enter, fill_in_green_lot, open_with, order_2000_bags }
import ../rules/fixtures { lot_of }

with test_tabs

fn reason(lots: [Lot]) -> List<Text> { open_with(lots).texts(css(".verdict p")) }

test "the verdict names the winner, its bag and its lead" {
  tab = open_tab("/")
  expect tab.is_visible("La Esperanza comes first")
  expect tab.is_visible("$6.10 a bag, and 1.4 points ahead of El Mirador.")
}

test "a tie, a lead of one cent and a lot on its own are each told as they are" {
  expect reason([lot_of(1, 10, 85), lot_of(2, 12, 86)])
    == ["$10.00 a bag, and level with Farm 2, which was added later."]
  expect reason([lot_of(1, 10, 85), lot_of(2, 11.99, 86)])
    == ["$11.99 a bag, and a hair ahead of Farm 1."]
  expect reason([lot_of(1, 10, 85)]) == ["$10.00 a bag. Add another lot to find its ceiling."]
}

test "a lot that's ruled out is never the winner or the runner-up" {
  (budget, verdict, grounds, winners) = each(
    ("9500", "La Esperanza comes first", "$6.10 a bag, and 3.7 points ahead of Los Pinos.", 1),
    ("9000", "Los Pinos comes first", "$5.94 a bag, and no other lot meets your order.", 1),
    ("8000", "No lot meets your order", "Each card says why.", 0),
  )

  tab = open_tab("/")
  order_2000_bags(tab, budget: budget)
  expect tab.texts(css(".verdict > *")) == [verdict, grounds]
  expect tab.count(css(".lot.first")) == winners
}

test "with a budget, a lot on its own needs no other to have a ceiling" {
  tab = open_with([lot_of(1, 10, 85)])
  order_2000_bags(tab, budget: "20000")
  expect tab.texts(css(".verdict p")) == ["$10.00 a bag, and within your budget."]
}

// A point of cupping is a twelfth of its scale, and ten days are a third of theirs.
fn with_two_level_lots() -> BrowserTab {
  tab = open_tab("/")
  enter(tab, "Estimates", [
    ("A great cup", "92"), ("Days late", "30"), ("Arriving by", "2027-05-30"),
  ])
  for (farm, cup, arrival) in [("El Roble", "85", "2027-06-09"), ("La Ceiba", "84", "2027-05-30")] {
    fill_in_green_lot(tab, farm, "4.50", cup)
    tab.type("Reaches your roastery", arrival)
    tab.click("Save")
  }

  tab
}

test "an exact tie goes to the lot that was added first, on scales that don't divide evenly" {
  tab = with_two_level_lots()
  expect tab.texts(css(".score")) == ["64.2", "64.2"]
  expect tab.texts(css(".lot h2, .most b")) == ["El Roble", "$4.50", "La Ceiba", "$4.49"]
  expect tab.has_text(css(".verdict"), "level with La Ceiba, which was added later")

  enter(tab, "Taste of El Roble: 85.00", [("Cupping score", "84.99")])
  expect tab.is_visible("La Ceiba comes first")
}

test "the advice asks the lot that was added first for no more than an exact tie" {
  tab = with_two_level_lots()
  enter(tab, "Taste of El Roble: 85.00", [("Cupping score", "")])
  expect tab.texts(css(".errand")) == ["Cup El Roble. It stays first only at 85.00 or more."]

  enter(tab, "Taste of El Roble: Could decide", [("Cupping score", "85")])
  enter(tab, "Arrival of El Roble: Jun 9, 2027", [("Reaches your roastery", "")])
  expect tab.texts(css(".errand"))
    == ["Ask when El Roble can ship. It takes first place if it arrives by Jun 9, 2027."]
}
