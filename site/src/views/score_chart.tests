import test_tabs { css, open_tab }
import ../helpers { expect_four_ceilings_in_view, open_with, order_2000_bags }
import ../rules/fixtures { lot_of }
import ../rules/money { Money }

with test_tabs

test "only a lot with something unmeasured has a range" {
  tab = open_tab("/")
  expect tab.texts(css(".farm")) == ["La Esperanza", "El Mirador", "Los Pinos", "Las Nubes"]
  expect tab.texts(css(".score")) == ["69.1", "67.7", "65.5", "50.2"]
  expect tab.texts(css(".ends")) == ["65.0 to 73.3", "48.8 to 82.2", "41.9 to 58.5"]
}

test "dots and ranges are drawn where their scores fall" {
  // One lot scores 75, and the other 60, in a range from 40 to 80.
  tab = open_with([lot_of(1, 9.50, 86), lot_of(2, 15, none)])
  expect tab.texts(css(".limit")) == ["30", "90"]
  track = tab.bounding_box(css(".score-line:first-child .track"))
  dot = tab.bounding_box(css(".score-line:first-child .dot"))
  range = tab.bounding_box(css(".range"))
  middle = tab.bounding_box(css(".range + .dot"))
  drawn = [dot.x + dot.width / 2.0, range.x, middle.x + middle.width / 2.0, range.x + range.width]
  expect drawn.map(x => (30.0 + (x - track.x) / track.width * 60.0).round())
    == [75.0, 40.0, 60.0, 80.0]
}

test "a long name doesn't break the figures at the chart's ends across two lines" {
  dear = Lot { ..lot_of(2, 100, none), farm: "Cooperativa Agraria Cafetalera La Divisoria" }
  tab = open_with([lot_of(1, 10, 86), dear])
  tab.resize(each(360, 600, 1024, 1180), 820)
  for end in ["first", "last"] {
    expect tab.bounding_box(css(".limit:{end}-child")).width >= 17.0
  }

  expect not tab.overflows_horizontally(css("html"))
}

test "twelve lots leave the first four ceilings in view" {
  expect_four_ceilings_in_view(open_with(List.filled_by(12, i => lot_of(i + 1, 10, 85))))
}

// Each is ten cents cheaper than the last, so the last one that was added comes first.
fn ever_cheaper(count: Int) -> List<Lot> {
  List.filled_by(count, i => lot_of(i + 1, Money.units(1000 - 10 * i), 85))
}

test "six lots are charted whole" {
  tab = open_with(ever_cheaper(6))
  expect tab.count(css(".score")) == 6 and tab.count(css("figure + button")) == 0
}

test "with over six lots, the chart has the leaders and counts the rest, which one tap shows" {
  set_time_limit(120s)
  count = each(7, 12, 30)
  tab = open_with(ever_cheaper(count))
  cards = tab.texts(css(".lot h2"))
  expect cards.size == count and tab.texts(css(".farm")) == cards[..5]
  expect tab.texts(css("figure + button")) == ["Show {count - 5} more lots"]

  tab.click("Show {count - 5} more lots")
  expect tab.texts(css(".farm")) == cards
  expect tab.texts(css(".score")).reversed()
    == List.filled_by(count, i => (70.0 + 0.2 * F64(i)).to_fixed(1))
  tab.click("Show only the first 5")
  expect tab.texts(css(".farm")) == cards[..5]
}

test "a lot that's ruled out stands last and is marked, with the score that it had" {
  tab = open_tab("/")
  order_2000_bags(tab, budget: "9500")
  expect tab.texts(css(".farm")) == ["La Esperanza", "Los Pinos", "Las Nubes", "El Mirador"]
  expect tab.texts(css(".lot h2")) == tab.texts(css(".farm"))
  expect tab.texts(css(".score")) == ["69.1", "65.5", "50.2", "67.7"]
  expect tab.texts(css(".ends")) == ["65.0 to 73.3", "48.8 to 82.2", "41.9 to 58.5"]
  expect tab.texts(css(".out .farm, .mark")) == ["El Mirador", "Ruled out"]
}
