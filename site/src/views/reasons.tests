import test_tabs { css, open_tab }
import ../helpers { enter, open_with, order_2000_bags, ruled_out, saved_trip }
import ../rules/fixtures { april_1, lot_of, ordering }
import ../rules/lot { Readings }
import ../rules/order { Order }

with test_tabs

test "a card gives every reason, with its figures" {
  readings = Readings { cup: 83, moisture: 12.4, arrival: april_1.plus_days(1) }
  wanted = Order {
    bags: 2000,
    budget: 9500,
    lowest_cup: 84,
    highest_moisture: 12,
    last_arrival: april_1,
  }

  tab = open_with(
    [Lot { ..lot_of(1, 10, none), stock: 1999, readings }],
    yardstick: ordering(wanted),
  )
  expect tab.texts(css(".reasons > *")) == [
    "Ruled out",
    "They have 1,999 kg, and you need 2,000 kg.",
    "Lands at $20,000, over your budget of $9,500.",
    "Cups at 83.00, under your lowest of 84.00.",
    "Moisture is 12.4%, over your highest of 12.0%.",
    "Arrives Apr 2, 2027, after your last date of Apr 1, 2027.",
  ]
}

test "a grower who has just enough meets her order, and with a quintal less doesn't" {
  tab = open_tab("/")
  order_2000_bags(tab)
  before = tab.screen()
  enter(tab, "Edit La Esperanza", [("They have", "104")])
  expect tab.screen() == before
  enter(tab, "Edit La Esperanza", [("They have", "103")])
  expect tab.texts(css(".reasons p")) == ["They have 103 quintals, and you need 104 quintals."]
}

test "a lot may arrive on her last date, but not a day after it" {
  tab = open_tab("/")
  enter(tab, "Your order", [("Last arrival date", "9999-12-31")])
  expect ruled_out(tab) == []
  own_date = saved_trip(tab).lots[0].readings.arrival else panic("La Esperanza has a date")
  enter(tab, "Your order", [("Last arrival date", "{own_date}")])
  expect ruled_out(tab) == ["Las Nubes"]
  day_before = own_date.plus_days(-1) else panic("that's on the calendar")
  enter(tab, "Your order", [("Last arrival date", "{day_before}")])
  expect ruled_out(tab) == ["La Esperanza", "Las Nubes"]
}

test "in euros, she buys as much, and the same lot is over her budget" {
  tab = open_tab("/")
  order_2000_bags(tab, budget: "9500")
  enter(tab, "Rates", [("Your own currency", "Euros")])
  expect tab.texts(css(".purchase dd"))[0] == "104 quintals" and ruled_out(tab) == ["El Mirador"]
  expect tab.has_text(css(".reasons"), "over your budget of €8,170.")
}
