import test_tabs { css }
import ../helpers { enter }
import ./half_filled { Entry, an_offer, begun, expect_only_to_read }

with test_tabs

const to_yen = Entry { button: "Rates", field: "Your own currency", typed: "Japanese yen" }

test "an amount that's typed is set aside to be read if another tab changes what it's counted in" {
  (entry, change, relabeled) = each(
    (
      Entry { button: "Add a lot", field: "Freight, USD per kg", typed: "2.75" },
      to_yen,
      "Freight, JPY per kg",
    ),
    (
      Entry { button: "Offer to Las Nubes: none", field: "Your offer, GTQ", typed: "1975.25" },
      Entry { button: "Edit Las Nubes", field: "Per", typed: "kg" },
      "Your offer, GTQ",
    ),
  )

  tab = begun(entry)
  begun(change).click("Save")
  expect tab.value(relabeled) == ""
  tab.click("Cancel")
  expect tab.is_visible(entry.typed)
}

test "an offer that was typed in other terms can be read and discarded, but not continued" {
  tab = begun(an_offer)
  tab.reload()
  enter(tab, "Edit El Mirador", [("Per", "kg")])
  tab.click(an_offer.button)
  expect tab.value(an_offer.field) == ""
  tab.click("Cancel")
  expect_only_to_read(tab, an_offer)
  tab.click("Discard")
  expect tab.count(css(".draft")) == 0
}

test "an estimate that was typed in dollars doesn't come back as yen" {
  tab = begun(Entry { button: "Estimates", field: "Freight, USD per kg", typed: "2.75" })
  tab.reload()
  begun(to_yen).click("Save")
  tab.click("Estimates")
  expect tab.value("Freight, JPY per kg") == "210.00"
}

test "no amount can be continued once its currency or terms have changed" {
  set_time_limit(120s)
  price = Entry { button: "Edit El Mirador", field: "Price", typed: "6.10" }
  in_euros = Entry { ..price, field: "In", typed: "Euros" }
  as_cherry = Entry { ..price, field: "Of", typed: "cherry" }
  (entry, change) = each(
    (price, Entry { ..price, field: "Per", typed: "kg" }),
    (price, in_euros),
    (price, as_cherry),
    (an_offer, in_euros),
    (an_offer, as_cherry),
    (Entry { ..price, field: "Freight, USD per kg" }, to_yen),
    (Entry { button: "Estimates", field: "A dear bag, USD", typed: "12" }, to_yen),
    (Entry { button: "Your order", field: "Budget, USD", typed: "9500" }, to_yen),
  )

  tab = begun(entry)
  begun(change).click("Save")
  tab.reload()
  expect_only_to_read(tab, entry)
}
