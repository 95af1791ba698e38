import test_tabs { BrowserTab, css, open_tab, wait }
import ./half_filled { Entry, an_offer, begun, every_form, expect_only_to_read }

with test_tabs

fn listed(tab: BrowserTab) -> List<Text> { tab.texts(css(".draft h2")).sorted() }

test "two half-filled forms each say whose they are, and one is finished without the other" {
  tab = open_tab("/")
  tab.click("Offer to El Mirador: none")
  tab.type("Your offer, USD", "5.90")
  tab.reload()
  tab.click("Edit Los Pinos")
  tab.type("Price", "8000")
  tab.reload()
  expect listed(tab) == ["Details of Los Pinos", "Your offer to El Mirador"]

  tab.click("Continue: Your offer to El Mirador")
  expect tab.value("Your offer, USD") == "5.90"
  tab.click("Save")
  expect tab.is_visible("Offer to El Mirador: $5.90") and listed(tab) == ["Details of Los Pinos"]
  expect tab.texts(css(".asking"))[2] == "Asks L8,400 · L1,022.92 over"
}

test "every form is listed by what it's for, and one tap brings it back, in this tab or another" {
  set_time_limit(120s)
  (title, entry) = each(every_form)
  var tab = begun(entry)
  if each(true, false) { tab.reload() } else { tab = open_tab("/") }
  expect tab.texts(css(".draft :is(h2, dt, dd)")) == [title, entry.field, entry.typed]
  tab.click("Continue: {title}")
  expect tab.value(entry.field) == entry.typed

  tab.reload()
  tab.click("Discard: {title}")
  expect tab.count(css(".draft")) == 0
  tab.click(entry.button)
  expect tab.value(entry.field) != entry.typed
}

test "a form can't be continued while its lot is gone" {
  tab = begun(an_offer)
  tab.reload()
  tab.click("Clear samples")
  tab.click("Try four sample lots")
  expect_only_to_read(tab, an_offer)
  tab.click("Undo")
  tab.click("Continue: Your offer to El Mirador")
  expect tab.value(an_offer.field) == "5.90"
}

test "if several tabs have begun one form, Continue opens the one that she chose" {
  set_time_limit(120s)
  others = ["5.70", "5.80", "5.90"].map(typed => begun(Entry { ..an_offer, typed }))
  if each(true, false) {
    for other in others { other.close() }
  }

  tab = open_tab("/")
  chosen = ".draft:nth-of-type({each(1, 2, 3)})"
  typed = tab.texts(css("{chosen} dd"))
  tab.click(css("{chosen} .primary"))
  expect [tab.value(an_offer.field)] == typed
}

test "a form that's continued in a second tab stays there" {
  first = begun(an_offer)
  first.reload()
  first.click("Continue: Your offer to El Mirador")
  second = open_tab("/")
  second.click("Continue: Your offer to El Mirador")
  wait(5s)
  expect second.value(an_offer.field) == "5.90" and first.value(an_offer.field) == ""
  second.click("Save")
  expect first.texts(css(".offer")) == ["$5.90"] and first.count(css(".draft dd")) == 0
}

test "a field that she has only cleared can be continued from another tab" {
  _ = begun(Entry { button: "Taste of Las Nubes: 83.00", field: "Cupping score", typed: "" })
  tab = open_tab("/")
  tab.click("Continue: Taste of Las Nubes")
  expect tab.value("Cupping score") == ""
}
