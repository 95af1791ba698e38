import test_tabs { css, open_tab }
import ./pages { add_green_lot }

with test_tabs

test "her first two lots set each other's ceilings" {
  tab = open_tab("/")
  add_green_lot(tab, "El Roble", "4.50", "85")
  expect tab.texts(css(".lot h2, .most")) == ["El Roble", "Comes first at any price"]

  add_green_lot(tab, "Santa Rosa", "4.20", "84")
  tab.reload()
  expect tab.texts(css(".lot h2, .most b")) == ["El Roble", "$4.65", "Santa Rosa", "$4.04"]
  expect tab.texts(css(".score")) == ["65.6", "64.5"]
}
