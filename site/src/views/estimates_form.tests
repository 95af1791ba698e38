import test_tabs { css, open_tab }
import ../helpers { open_with }
import ../rules/fixtures { lot_of }

with test_tabs

test "each estimate reaches the cost of a bag" {
  var cherry = lot_of(1, 1, 90), parchment = lot_of(2, 8, 80)
  cherry.asking.terms.stage = :cherry
  parchment.asking.terms.stage = :parchment
  tab = open_with([cherry, parchment])
  tab.click("Estimates")
  tab.type("Cherry yield, %", "20")
  tab.type("Milling cherry, USD", "1")
  tab.type("Parchment yield, %", "80")
  tab.type("Milling parchment, USD", "0.80")
  tab.type("Freight, USD per kg", "2")
  tab.type("Roasting loss, %", "20")
  tab.type("Bag size, g", "250")
  tab.type("Other costs, USD a bag", "0.30")
  tab.click("Save")

  // They land at $8 and $12.80 a kilogram, which roasts to $10 and $16.
  expect tab.texts(css(".fact:first-child b")) == ["$2.80", "$4.30"]
}

test "each end of a scale reaches the score" {
  tab = open_with([lot_of(1, 10, 85)])
  tab.click("Estimates")
  tab.type("A great cup", "86")
  tab.type("A poor cup", "82")
  tab.type("A cheap bag, USD", "9")
  tab.type("A dear bag, USD", "19")
  tab.type("Arriving by", "2027-03-25")
  tab.type("Days late", "10")
  tab.click("Save")

  // That's 30 for taste, 18 for cost, 3 for arrival and 30 for the rest.
  expect tab.texts(css(".score")) == ["81.0"]
}

test "a yield of nothing and a scale that runs backward are both refused" {
  tab = open_tab("/")
  tab.click("Estimates")
  tab.type("Cherry yield, %", "0")
  tab.click("Save")
  expect tab.is_visible("Enter a yield from 5 to 100%.")
  tab.type("Cherry yield, %", "17")
  tab.type("A cheap bag, USD", "9")
  tab.click("Save")
  expect tab.has_text(css("dialog"), "A cheap bag has to cost less than a dear one.")
  tab.click("Cancel")
  expect tab.texts(css(".score")) == ["69.1", "67.7", "65.5", "50.2"]
}

test "a date to arrive by is refused if her days late would run off the calendar" {
  tab = open_tab("/")
  tab.click("Estimates")
  tab.type("Arriving by", "9999-11-12")
  tab.click("Save")
  expect tab.has_text(css("dialog"), "Enter an earlier date to arrive by.")

  // Fifty days after this is the last day of 9999.
  tab.type("Arriving by", "9999-11-11")
  tab.click("Save")
  expect tab.count(css("dialog")) == 0
}
