import test_tabs { css, open_tab, wait }
import ../helpers { enter, order_2000_bags, saved_trip }
import ../rules/fixtures { april_1 }

with test_tabs

test "her order starts empty, and each part is saved, and can be emptied again" {
  entries: List<(Str, Str)> = [
    ("Bags needed", "1000000"),
    ("Budget, USD", "9500.25"),
    ("Lowest cupping score", "84"),
    ("Highest moisture, %", "12"),
    ("Last arrival date", "2027-04-01"),
  ]

  tab = open_tab("/")
  tab.click("Your order")
  for (field, _) in entries { expect tab.value(field) == "" }

  tab.click("Cancel")
  enter(tab, "Your order", entries)
  expect saved_trip(tab).yardstick.order == Order {
    bags: 1_000_000,
    budget: 9500.25,
    lowest_cup: 84,
    highest_moisture: 12,
    last_arrival: april_1,
  }

  enter(tab, "Your order", entries.map(((field, _)) => (field, "")))
  expect saved_trip(tab).yardstick.order == Order {}
}

test "bad bags or a bad budget are refused beside the field, and nothing is saved" {
  (bags, budget, field, message) = each(
    ("0", "", "Bags needed", "Enter a whole number from 1 to 1,000,000."),
    ("2.5", "", "Bags needed", "Enter a whole number."),
    ("1,000,001", "", "Bags needed", "Enter a whole number from 1 to 1,000,000."),
    ("2000", "0", "Budget, USD", "Enter a budget of 0.01 or more."),
    ("", "9500", "Budget, USD", "A budget needs a number of bags."),
  )

  tab = open_tab("/")
  enter(tab, "Your order", [("Bags needed", bags), ("Budget, USD", budget)])
  expect tab.texts(css("label:has(+ .field-error), .field-error")) == [field, message]
  expect tab.stored(:unsent, "coffee-lots") is none
}

test "a budget that was refused is saved once she gives the bags" {
  tab = open_tab("/")
  enter(tab, "Your order", [("Budget, USD", "9500")])
  tab.type("Bags needed", "2000")
  tab.click("Save")
  expect saved_trip(tab).yardstick.order == Order { bags: 2000, budget: 9500 }

  enter(tab, "Your order", [("Bags needed", "")])
  expect tab.texts(css(".field-error")) == ["A budget needs a number of bags."]
}

test "a half-filled order is continued, and its budget follows her into euros" {
  tab = open_tab("/")
  tab.click("Your order")
  tab.type("Bags needed", "2,000")
  tab.type("Budget, USD", "9,500")
  tab.reload()
  tab.click("Continue: Your order")
  tab.click("Save")
  enter(tab, "Rates", [("Your own currency", "Euros")])
  tab.click("Your order")
  expect tab.value("Bags needed") == "2000" and tab.value("Budget, EUR") == "8170.00"
}

test "saving her estimates keeps an order that another tab has saved meanwhile" {
  (estimating, ordering) = (open_tab("/"), open_tab("/"))
  estimating.click("Estimates")
  estimating.type("Bag size, g", "250")
  order_2000_bags(ordering, budget: "9500")

  // The first press only tells her that something has changed.
  estimating.click("Save")
  wait(2s)
  estimating.click("Save")
  saved = saved_trip(ordering).yardstick
  expect saved.estimates.bag_grams == 250 and saved.order == Order { bags: 2000, budget: 9500 }
}
