import test_tabs { css, open_tab }

with test_tabs

test "caring less for taste moves the cheaper lots up, and that outlasts a reload" {
  tab = open_tab("/")
  tab.double_click("Taste matters less")
  tab.reload()
  expect tab.texts(css(".beans")) == ["2 of 5", "4 of 5", "1 of 5", "1 of 5", "2 of 5"]
  expect tab.count(css(".beans.taste .full")) == 2
  expect tab.texts(css(".lot h2")) == ["La Esperanza", "Los Pinos", "El Mirador", "Las Nubes"]
  expect tab.texts(css(".most b")) == ["Q540.57", "L8,076.74", "$5.66", "Q3,112.28"]
}

test "each button moves its own weight, and none goes past five" {
  tab = open_tab("/")
  for criterion in Criterion.all { tab.click("{criterion.label} matters more") }
  tab.click("Arrival matters more")
  expect tab.texts(css(".beans")) == ["5 of 5", "5 of 5", "2 of 5", "3 of 5", "3 of 5"]
  expect tab.is_disabled("Cost matters more")
}

test "something always has to matter, and with no weight on cost no price changes the order" {
  tab = open_tab("/")
  for criterion in reverse Criterion.all {
    less = "{criterion.label} matters less"
    while not tab.is_disabled(less) { tab.click(less) }
  }

  expect tab.texts(css(".beans")) == ["1 of 5", "0 of 5", "0 of 5", "0 of 5", "0 of 5"]
  expect tab.texts(css(".most b")) == ["any price", "no price", "no price", "no price"]
}

test "two tabs share the weights, and neither loses the other's taps" {
  tabs = [open_tab("/"), open_tab("/")]
  for tab in tabs { tab.click("Moisture matters more") }
  for tab in tabs { expect tab.texts(css(".beans.moisture")) == ["3 of 5"] }
}
