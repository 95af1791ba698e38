import test_tabs { css, open_tab }

with test_tabs

test "cleared samples stay away until they're asked for" {
  tab = open_tab("/")
  tab.click("Clear samples")
  tab.reload()
  expect tab.is_visible("What have you been offered?") and tab.count(css(".lot")) == 0
  tab.click("Try four sample lots")
  expect tab.count(css(".lot")) == 4
}

test "a sample that she has renamed isn't cleared with the rest" {
  tab = open_tab("/")
  tab.click("Edit Las Nubes")
  tab.type("Farm", "El Roble")
  tab.click("Save")
  tab.click("Clear samples")
  expect tab.texts(css(".lot h2")) == ["El Roble"] and not tab.is_visible("Clear samples")
  tab.click("Undo")
  expect tab.count(css(".lot")) == 4
}
