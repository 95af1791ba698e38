import test_tabs { css, open_tab }

with test_tabs

test "both screens fit a phone and a tablet, and the controls are as big as a thumb" {
  tab = open_tab("/")
  tab.resize(each(360, 820, 1180), 820)
  expect not tab.overflows_horizontally(css("html"))
  for control in [
    "Rates",
    "Cost matters less",
    "Edit La Esperanza",
    "Taste of La Esperanza: 86.50",
    "Show grower at La Esperanza",
  ] {
    box = tab.bounding_box(control)
    expect box.width >= 48.0 and box.height >= 48.0
  }

  tab.click("Show grower at La Esperanza")
  expect not tab.overflows_horizontally(css("html"))
}

test "random taps and typing never make the page panic" {
  set_time_limit(120s)
  simulate(only: [], () => open_tab("/").run_random_steps(40))
}
