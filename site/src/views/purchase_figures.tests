import test_tabs { css, open_tab }
import ../helpers { order_2000_bags }

with test_tabs

test "once she gives bags, each card works out her order, and nothing else changes" {
  answers = css(".verdict, .advice, .score-line, .ceiling")
  tab = open_tab("/")
  before = tab.texts(answers)
  expect tab.count(css(".purchase")) == 0

  order_2000_bags(tab)
  if each(false, true) { tab.reload() }
  expect tab.texts(answers) == before
  expect tab.texts(css(".first .purchase dt")) == ["Buy", "The grower gets", "Landed total"]
  expect tab.texts(css(".lot h2, .purchase dd")).chunks(4).map(row => row.join(" | ")) == [
    "La Esperanza | 104 quintals | Q54,080 | $9,028.26",
    "El Mirador | 1,764 lb | $11,025 | $12,145.20",
    "Los Pinos | 23 quintals | L193,200 | $8,957.47",
    "Las Nubes | 12 sacks | Q62,400 | $9,263.10",
  ]
}
