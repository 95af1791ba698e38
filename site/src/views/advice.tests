import test_tabs { css, open_tab }
import ../helpers { enter, open_with, order_2000_bags, remove }
import ../rules/fixtures { april_1, lot_of, only_cupped, ordering }
import ../rules/order { Order }

with test_tabs

test "two of the samples' three gaps could decide" {
  tab = open_tab("/")
  expect tab.texts(css(".errand")) == [
    "Cup Los Pinos. It takes first place at 86.10 or more.",
    "Test the moisture of La Esperanza. It stays first only from 8.7% to 12.3%.",
  ]
  expect tab.texts(css(".deciding span")) == ["Moisture", "Taste"]
  expect tab.is_visible("Blend fit of Las Nubes: Unknown")
}

test "the advice comes true on each side of its line" {
  for (nth, field, reading, winner) in [
    (1, "Cupping score", "86.09", "La Esperanza"),
    (1, "Cupping score", "86.10", "Los Pinos"),
    (2, "Moisture when dried, %", "12.3", "La Esperanza"),
    (2, "Moisture when dried, %", "12.4", "El Mirador"),
  ] {
    tab = open_tab("/", browser: reading)
    enter(tab, css(".errand:nth-of-type({nth})"), [(field, reading)])
    expect tab.is_visible("{winner} comes first")
  }
}

test "only two gaps are listed, but every one is marked" {
  tab = open_with([only_cupped(1), lot_of(2, 10, 84.50)])
  expect tab.is_visible("3 measurements could change that")
  expect tab.texts(css(".errand")) == [
    "Try Farm 1 in your blend. It stays first only if the fit is fair or better.",
    "Test the moisture of Farm 1. It stays first only from 8.6% to 12.4%.",
  ]
  expect tab.texts(css(".deciding span")) == ["Moisture", "Arrival", "Blend fit"]
}

test "an arrival is given as a date" {
  // Its lead of a dollar is worth ten days.
  var undated = lot_of(1, 9, 85)
  undated.readings.arrival = none
  expect open_with([undated, lot_of(2, 10, 85)]).texts(css(".errand"))
    == ["Ask when Farm 1 can ship. It takes first place if it arrives by Apr 11, 2027."]
}

test "the choice is only called settled if no mix of measurements could change it" {
  expect open_with([only_cupped(1), lot_of(2, 10, 88), lot_of(3, 10, 80)]).texts(css(".advice"))
    == ["No one measurement could change that, but several together could put Farm 1 first."]
  expect open_with([only_cupped(1), lot_of(2, 5, 88)]).texts(css(".advice"))
    == ["No missing measurement could change that."]
}

test "a settled choice is opened again as soon as a reading is cleared" {
  tab = open_with([lot_of(1, 10, 88), lot_of(2, 10, 84)])
  expect tab.texts(css(".advice")) == ["No missing measurement could change that."]
  enter(tab, "Taste of Farm 2: 84.00", [("Cupping score", "")])
  expect tab.texts(css(".advice > *"))
    == ["1 measurement could change that", "Cup Farm 2. It takes first place at 88.01 or more."]
}

test "of two gaps that are as likely to upset, the better lot's is listed first" {
  // The second lot leads by a point of cupping, and would lose a tie.
  tab = open_with([lot_of(1, 12, none), lot_of(2, 10, none)])
  expect tab.texts(css(".errand")) == [
    "Cup Farm 2. It stays first only at 84.01 or more.",
    "Cup Farm 1. It takes first place at 86.00 or more.",
  ]
}

test "she's told which of a farm's two lots to measure" {
  washed = Lot { ..lot_of(1, 10, 87), farm: "El Roble", coffee: "Washed" }
  natural = Lot { ..lot_of(2, 10, none), farm: "El Roble", coffee: "Natural" }
  tab = open_with([washed, natural])
  expect tab.texts(css(".errand b")) == ["Cup El Roble (Natural)."]
  expect tab.is_visible("El Roble (Washed) comes first")
  tab.click(css(".errand"))
  expect tab.texts(css("dialog h2")) == ["Taste of El Roble (Natural)"]
}

test "twelve rivals are named, and any others are counted until she asks for them" {
  set_time_limit(120s)
  (count, others) = each((12, ""), (13, " or one other"), (15, " or one of 3 others"))
  rivals = List.filled_by(count, i => Lot { ..only_cupped(1), farm: "Rival {i + 1}" })
  names = rivals.map(lot => Text(lot.farm))
  tab = open_with(rivals + [lot_of(2, 10, 88)])
  expect tab.has_text(css(".advice"), "could put {names[..12].join(" or ")}{others} first.")
  expect tab.is_visible("Name them all") == (count > 12)
  if count > 12 { tab.click("Name them all") }
  expect tab.has_text(css(".advice"), "could put {names.join(" or ")} first.")
}

test "a lot that's over budget moves no advice, and if they all are, there's none" {
  tab = open_tab("/")
  order_2000_bags(tab, budget: "9500")
  expect tab.has_text(css(".advice"), "It stays first only from 8.2% to 12.8%.")
  order_2000_bags(tab, budget: "8000")
  expect tab.count(css(".advice, .deciding")) == 0
}

test "a lot that has too little is as good as removed" {
  advice: List<Text> = ["Cup Los Pinos. It takes first place at 85.68 or more."]
  tab = open_tab("/")
  order_2000_bags(tab)
  enter(tab, "Edit La Esperanza", [("They have", "103")])
  expect tab.texts(css(".errand")) == advice and tab.texts(css(".deciding span")) == ["Taste"]
  remove(tab, "La Esperanza")
  expect tab.texts(css(".errand")) == advice
}

test "a target that her limit narrows comes true on each side of its line" {
  tab = open_tab("/")
  enter(tab, "Your order", [("Lowest cupping score", "84"), ("Highest moisture, %", "12")])
  expect tab.texts(css(".errand"))[0]
    == "Test the moisture of La Esperanza. It stays first only from 8.7% to 12.0%."
  enter(tab, "Edit La Esperanza", [("Moisture when dried, %", "12.0")])
  expect tab.is_visible("La Esperanza comes first")
  enter(tab, "Edit La Esperanza", [("Moisture when dried, %", "12.1")])
  expect tab.texts(css(".lot h2")) == ["El Mirador", "Los Pinos", "La Esperanza", "Las Nubes"]
}

test "what could rule out the leader is advised, even with no weight or no rival" {
  advice: List<Text> = ["Test the moisture of La Esperanza. It stays first only at 12.0% or less."]
  tab = open_tab("/")
  remove(tab, "Los Pinos")
  tab.click("Moisture matters less")
  expect tab.is_visible("No missing measurement could change that.")

  enter(tab, "Your order", [("Highest moisture, %", "12")])
  expect tab.texts(css(".errand")) == advice and tab.texts(css(".deciding span")) == ["Moisture"]
  expect tab.texts(css(".score-line:first-child :is(.score, .ends), .first .most b"))
    == ["70.9", "Q619.21"]

  for farm in ["El Mirador", "Las Nubes"] {
    remove(tab, farm)
    expect tab.texts(css(".errand")) == advice
  }
}

test "her last date is the target, even if it's before the date that earns full marks" {
  wanted = Order { last_arrival: april_1.plus_days(-10) }
  expect open_with([only_cupped(1)], yardstick: ordering(wanted)).texts(css(".errand"))
    == ["Ask when Farm 1 can ship. It stays first only if it arrives by Mar 22, 2027."]
}

test "she's told if no moisture within her limit would keep the leader first" {
  var leader = lot_of(1, 10, 85), rival = lot_of(2, 9.50, 85)
  leader.readings.moisture = none
  rival.readings.moisture = 8.5
  tab = open_with([leader, rival], yardstick: ordering(Order { highest_moisture: 8.5 }))
  expect tab.is_visible("Farm 1 comes first")
  expect tab.texts(css(".errand")) == [
    "Test the moisture of Farm 1. "
      + "It loses first place at any reading, as your limit is too dry to score well.",
  ]
}
