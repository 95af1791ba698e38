import test_tabs { css, open_tab }
import ../helpers { enter, open_with }
import ../rules/fixtures { lot_of }

with test_tabs

test "each estimate reaches the cost of a bag" {
  var cherry = lot_of(1, 1, 90), parchment = lot_of(2, 8, 80)
  cherry.asking.terms.stage = :cherry
  parchment.asking.terms.stage = :parchment
  tab = open_with([cherry, parchment])
  enter(tab, "Estimates", [
    ("Cherry yield, %", "20"),
    ("Milling cherry, USD", "1"),
    ("Parchment yield, %", "80"),
    ("Milling parchment, USD", "0.80"),
    ("Freight, USD per kg", "2"),
    ("Roasting loss, %", "20"),
    ("Bag size, g", "250"),
    ("Other costs, USD a bag", "0.30"),
  ])

  // They land at $8 and $12.80 a kilogram, which roasts to $10 and $16.
  expect tab.texts(css(".fact:first-child b")) == ["$2.80", "$4.30"]
}

test "each end of a scale reaches the score" {
  tab = open_with([lot_of(1, 10, 85)])
  enter(tab, "Estimates", [
    ("A great cup", "86"),
    ("A poor cup", "82"),
    ("A cheap bag, USD", "9"),
    ("A dear bag, USD", "19"),
    ("Arriving by", "2027-03-25"),
    ("Days late", "10"),
  ])

  // That's 30 for taste, 18 for cost, 3 for arrival and 30 for the rest.
  expect tab.texts(css(".score")) == ["81.0"]
}

test "a yield of nothing and a scale that runs backward are both refused" {
  tab = open_tab("/")
  enter(tab, "Estimates", [("Cherry yield, %", "0")])
  expect tab.is_visible("Enter a yield from 5 to 100%.")
  tab.type("Cherry yield, %", "17")
  tab.type("A cheap bag, USD", "9")
  tab.click("Save")
  expect tab.has_text(css("dialog"), "A cheap bag has to cost less than a dear one.")
  tab.click("Cancel")
  expect tab.texts(css(".score")) == ["69.1", "67.7", "65.5", "50.2"]
}

test "a date to arrive by is refused if her days late would run off the calendar" {
  tab = open_tab("/")
  enter(tab, "Estimates", [("Arriving by", "9999-11-12")])
  expect tab.has_text(css("dialog"), "Enter an earlier date to arrive by.")

  // Fifty days after this is the last day of 9999.
  tab.type("Arriving by", "9999-11-11")
  tab.click("Save")
  expect tab.count(css("dialog")) == 0
}
