import test_tabs { css, open_tab }
import ../helpers { open_with }
import ../rules/fixtures { april_1, lot_of }

with test_tabs

test "each row gives its reading, and a bar as long as the marks that it earns" {
  readings = Readings { cup: 86.25, moisture: 11.4, arrival: april_1.plus_days(30), fit: :poor }
  tab = open_with([Lot { ..lot_of(1, 6, none), readings }])
  expect tab.texts(css(".fact b")) == ["$6.00", "86.25", "11.4%", "May 1, 2027", "Poor"]
  for row, percent in [90, 62, 80, 40, 25] {
    expect tab.attribute(css(".fact:nth-child({row + 1}) .bar i"), "style") == "width: {percent}%;"
  }
}

test "the samples come to a bag each, and three of their readings are hatched" {
  tab = open_tab("/")
  expect tab.texts(css(".fact:first-child b")) == ["$6.10", "$7.67", "$5.94", "$6.07"]
  expect tab.count(css(".fact .hatched")) == 3
}

test "an arrival that's a year out can be seen to be" {
  var late = lot_of(1, 10, 85)
  late.readings.arrival = april_1.plus_days(366)
  expect open_with([late]).is_visible("Arrival of Farm 1: Apr 1, 2028")
}
