// What the tests of half-filled forms share.
import test_tabs { BrowserTab, css, open_tab }

// The button that opens a form, and what she types in one of its fields.
pub data Entry { button: Text, field: Text, typed: Text }

// Each form's title in the list of those that are half-filled, and an entry in it.
pub const every_form: List<(Text, Entry)> = [
  ("A new lot", Entry { button: "Add a lot", field: "Grower", typed: "Rosa Pop" }),
  ("Details of Las Nubes", Entry { button: "Edit Las Nubes", field: "Grower", typed: "Rosa Pop" }),
  ("Your estimates", Entry { button: "Estimates", field: "Freight, USD per kg", typed: "2.75" }),
  ("Your rates", Entry { button: "Rates", field: "Honduran lempiras", typed: "27.25" }),
  (
    "Your offer to Las Nubes",
    Entry { button: "Offer to Las Nubes: none", field: "Your offer, GTQ", typed: "1975.25" },
  ),
  (
    "Taste of Las Nubes",
    Entry { button: "Taste of Las Nubes: 83.00", field: "Cupping score", typed: "84.25" },
  ),
  ("Your order", Entry { button: "Your order", field: "Bags needed", typed: "2000" }),
]

pub const an_offer = Entry {
  button: "Offer to El Mirador: none",
  field: "Your offer, USD",
  typed: "5.90",
}

pub fn begun(entry: Entry) -> BrowserTab {
  tab = open_tab("/")
  tab.click(entry.button)
  tab.type(entry.field, entry.typed)
  tab
}

pub fn expect_only_to_read(tab: BrowserTab, entry: Entry) {
  expect tab.texts(css(".draft :is(h2, p, dt, dd, button)"))
    == ["You typed this earlier, and it hasn't been saved.", entry.field, entry.typed, "Discard"]
}
