import test_tabs { css, open_tab }

with test_tabs

test "each sample is carried from its farm to a bag" {
  expect open_tab("/").texts(css("tbody td")).chunks(7).map(cells => cells.join(" | ")) == [
    "La Esperanza | cherry, 17.0% yield | $1.49 | $9.86 | $11.26 | $13.24 | $6.10",
    "El Mirador | green | $13.78 | $13.78 | $15.18 | $17.86 | $7.67",
    "Los Pinos | parchment, 78.0% yield | $7.02 | $9.45 | $10.85 | $12.77 | $5.94",
    "Las Nubes | green | $9.79 | $9.79 | $11.19 | $13.16 | $6.07",
  ]
}

test "a column sorts by amount, and leaves the ranking alone" {
  tab = open_tab("/")
  tab.click("Milled")
  expect tab.texts(css("tbody td:nth-child(4)")) == ["$9.45", "$9.79", "$9.86", "$13.78"]
  expect tab.texts(css(".lot h2"))[0] == "La Esperanza"
}
