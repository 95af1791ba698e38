import test_tabs { css, open_tab, wait }
import ../helpers { enter }

with test_tabs

test "a measurement closes a lot's range, and clearing it opens the range again" {
  tab = open_tab("/")
  enter(tab, "Taste of Los Pinos: Could decide", [("Cupping score", "88")])
  expect tab.is_visible("Los Pinos comes first")
  expect tab.texts(css(".score")) == ["75.5", "69.1", "67.7", "50.2"]
  expect tab.texts(css(".ends")) == ["65.0 to 73.3", "41.9 to 58.5"]

  tab.click("Taste of Los Pinos: 88.00")
  tab.type("Cupping score", "")
  tab.press("enter")
  expect tab.texts(css(".ends")) == ["65.0 to 73.3", "48.8 to 82.2", "41.9 to 58.5"]
}

test "a slip of the thumb is refused, and Cancel keeps nothing" {
  tab = open_tab("/")
  enter(tab, "Taste of Los Pinos: Could decide", [("Cupping score", "865")])
  expect tab.is_visible("Enter a cupping score from 60 to 100.")
  tab.type("Cupping score", "86.5")
  tab.click("Cancel")
  tab.click("Taste of Los Pinos: Could decide")
  expect tab.value("Cupping score") == ""
}

test "two tabs can measure the same lot at once" {
  (cupping, blending) = (open_tab("/"), open_tab("/"))
  cupping.click("Taste of Los Pinos: Could decide")
  cupping.type("Cupping score", "84")
  enter(blending, "Blend fit of Los Pinos: Fair", [("Fit with your blend", "Ideal")])

  // The first press only tells her that the lot has changed.
  cupping.click("Save")
  expect cupping.count(css("dialog")) == 1
  wait(2s)
  cupping.click("Save")
  expect blending.is_visible("Taste of Los Pinos: 84.00")
  expect blending.is_visible("Blend fit of Los Pinos: Ideal")
}

test "she's asked before she saves over the same reading from another tab" {
  (slow, quick) = (open_tab("/"), open_tab("/"))
  for (tab, cup) in [(slow, "84"), (quick, "87")] {
    tab.click("Taste of Los Pinos: Could decide")
    tab.type("Cupping score", cup)
  }

  quick.click("Save")
  slow.click("Save")
  expect slow.count(css("dialog")) == 1 and quick.is_visible("Taste of Los Pinos: 87.00")
}
