import test_tabs { BrowserTab, css, open_tab, wait }

with test_tabs

data Entry { button: Text, field: Text, typed: Text }

// There's one for each form.
const entries = [
  Entry { button: "Add a lot", field: "Grower", typed: "Rosa Pop" },
  Entry { button: "Edit Las Nubes", field: "Grower", typed: "Rosa Pop" },
  Entry { button: "Estimates", field: "Freight, USD per kg", typed: "2.75" },
  Entry { button: "Rates", field: "Honduran lempiras", typed: "27.25" },
  Entry { button: "Offer to Las Nubes: none", field: "Your offer, GTQ", typed: "1975.25" },
  Entry { button: "Taste of Las Nubes: 83.00", field: "Cupping score", typed: "84.25" },
]

fn begun(entry: Entry) -> BrowserTab {
  tab = open_tab("/")
  tab.click(entry.button)
  tab.type(entry.field, entry.typed)
  tab
}

test "every form keeps what's typed through a reload" {
  entry = each(entries)
  tab = begun(entry)
  tab.reload()
  tab.click(entry.button)
  expect tab.value(entry.field) == entry.typed
}

test "every form forgets it at Cancel or Escape" {
  entry = each(entries)
  tab = begun(entry)
  if each(true, false) { tab.click("Cancel") } else { tab.press("escape") }
  tab.reload()
  tab.click(entry.button)
  expect tab.value(entry.field) != entry.typed
}

test "every form keeps it while another tab shows a slip, and the grower sees none of it" {
  entry = each(entries)
  tab = begun(entry)
  open_tab("/").click("Show grower at Los Pinos")
  untouched = open_tab("/", browser: "another tablet")
  untouched.click("Show grower at Los Pinos")
  if each(true, false) { tab.reload() }
  wait(5s)
  expect tab.texts(css("body")) == untouched.texts(css("body"))

  tab.fire_event("Hold to go back", "pointerdown")
  wait(2s)
  if tab.count(css("dialog")) == 0 { tab.click(entry.button) }
  expect tab.value(entry.field) == entry.typed
}
