// The example in README.md. Keep the two alike.
import test_tabs { BrowserTab, css, open_tab, wait }
import ./helpers { enter, ruled_out }

with test_tabs

const fields = [
  "Farm",
  "Price",
  "In",
  "Per",
  "Of",
  "Cupping score",
  "Moisture when dried, %",
  "Fit with your blend",
]

const lots = [
  ["La Palma", "2950000", "Colombian pesos", "125 kg carga", "parchment", "86", "11", "Good"],
  ["Boa Vista", "2700", "Brazilian reais", "60 kg sack", "green", "84.5", "10.5", "Ideal"],
  ["Gatura", "210", "Kenyan shillings", "kg", "cherry", "88", "", "Fair"],
]

fn with_three_lots() -> BrowserTab {
  tab = open_tab("/")
  for lot in lots {
    enter(tab, "Add a lot", List.filled_by(fields.size, i => (fields[i], lot[i])))
  }

  tab
}

fn names_and_ceilings(tab: BrowserTab) -> List<Text> { tab.texts(css(".lot h2, .most b")) }

test "three lots in different terms are compared, whatever the date" {
  set_time_limit(120s)
  wait(each(0h, 24h * 4000))
  tab = with_three_lots()
  expect names_and_ceilings(tab)
    == ["La Palma", "COP 3,112,909.09", "Boa Vista", "R$2,562.15", "Gatura", "KSh 141.75"]
  expect tab.texts(css(".score")) == ["75.3", "73.9", "65.0"]
  expect tab.texts(css(".fact:first-child b")) == ["$5.37", "$5.43", "$6.40"]
  expect tab.texts(css(".errand b"))
    == ["Ask when La Palma can ship.", "Ask when Boa Vista can ship."]

  enter(tab, "Offer to La Palma: none", [("Your offer, COP", "2800000")])
  tab.click("Show grower at La Palma")
  expect tab.texts(css("article :is(h1, dt, dd, b)"))
    == ["La Palma", "Our offer", "COP 2,800,000", "per 125 kg carga of parchment", "COP 2,950,000"]
}

test "a budget rules out two of the example's lots, and sets the ceiling of the other" {
  tab = with_three_lots()
  enter(tab, "Your order", [("Bags needed", "1500"), ("Budget, USD", "6000")])
  expect tab.is_visible("Boa Vista comes first") and tab.is_visible(css(".first .capped"))
  expect names_and_ceilings(tab)
    == ["Boa Vista", "R$2,838", "La Palma", "COP 2,707,071.42", "Gatura", "KSh 150.98"]
  expect tab.texts(css(".purchase > :is(:first-child, :last-child) dd"))
    == ["10 sacks", "$5,749.10", "7 cargas", "$6,425.13", "3,530 kg", "$7,202.56"]
  expect ruled_out(tab) == ["La Palma", "Gatura"]
}

test "the example's lots are scored on the widest scales, and on the narrowest" {
  tab = with_three_lots()
  enter(tab, "Estimates", [("A poor cup", "60"), ("A great cup", "100"), ("Days late", "365")])
  expect tab.texts(css(".farm, .score"))
    == ["Boa Vista", "79.3", "La Palma", "77.0", "Gatura", "61.7"]
  expect names_and_ceilings(tab)[..2] == ["Boa Vista", "R$2,933.40"]

  enter(tab, "Estimates", [("A poor cup", "85.99"), ("A great cup", "86"), ("Days late", "1")])
  expect tab.texts(css(".farm, .score"))
    == ["La Palma", "88.6", "Gatura", "71.7", "Boa Vista", "58.9"]
  expect names_and_ceilings(tab)[..2] == ["La Palma", "COP 4,934,382.35"]
  expect names_and_ceilings(tab)[4..] == ["Boa Vista", "no price"]
  expect tab.is_visible("No missing measurement could change that.")
}
