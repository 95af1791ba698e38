import test_tabs { BrowserTab, css, open_tab, wait }
import ../pages { saved_trip }
import ../rules/trip { Trip }

with test_tabs

data Entry { button: Text, field: Text, typed: Text }

// There's one for each form.
const entries = [
  Entry { button: "Add a lot", field: "Grower", typed: "Rosa Pop" },
  Entry { button: "Edit Las Nubes", field: "Grower", typed: "Rosa Pop" },
  Entry { button: "Estimates", field: "Freight, USD per kg", typed: "2.75" },
  Entry { button: "Rates", field: "Honduran lempiras", typed: "27.25" },
  Entry { button: "Offer to Las Nubes: none", field: "Your offer, GTQ", typed: "1975.25" },
  Entry { button: "Taste of Las Nubes: 83.00", field: "Cupping score", typed: "84.25" },
  Entry { button: "Your order", field: "Bags needed", typed: "2000" },
]

// What each of those is listed as.
const titles = [
  "A new lot",
  "Details of Las Nubes",
  "Your estimates",
  "Your rates",
  "Your offer to Las Nubes",
  "Taste of Las Nubes",
  "Your order",
]

fn begun(entry: Entry) -> BrowserTab {
  tab = open_tab("/")
  tab.click(entry.button)
  tab.type(entry.field, entry.typed)
  tab
}

fn listed(tab: BrowserTab) -> List<Text> { tab.texts(css(".draft h2")).sorted() }

test "every form keeps what's typed through a reload" {
  set_time_limit(120s)
  entry = each(entries)
  tab = begun(entry)
  tab.reload()
  tab.click(entry.button)
  expect tab.value(entry.field) == entry.typed
}

test "every form forgets it at Cancel or Escape" {
  set_time_limit(120s)
  entry = each(entries)
  tab = begun(entry)
  if each(true, false) { tab.click("Cancel") } else { tab.press("escape") }
  tab.reload()
  tab.click(entry.button)
  expect tab.value(entry.field) != entry.typed
}

test "every form keeps it while another tab shows a slip, and the grower sees none of it" {
  set_time_limit(120s)
  entry = each(entries)
  tab = begun(entry)
  open_tab("/").click("Show grower at Los Pinos")
  untouched = open_tab("/", browser: "another tablet")
  untouched.click("Show grower at Los Pinos")
  if each(true, false) { tab.reload() }
  wait(5s)
  expect tab.texts(css("body")) == untouched.texts(css("body"))

  tab.fire_event("Hold to go back", "pointerdown")
  wait(2s)
  if tab.count(css("dialog")) == 0 { tab.click(entry.button) }
  expect tab.value(entry.field) == entry.typed
}

test "a lot that has been added isn't offered again as a draft" {
  tab = open_tab("/")
  tab.click("Add a lot")
  for (field, typed) in [
    ("Farm", "El Roble"), ("Price", "9"), ("In", "Euros"), ("Per", "kg"), ("Of", "green"),
  ] {
    tab.type(field, typed)
  }

  tab.click("Save")
  if each(true, false) { tab.reload() }
  tab.click("Add a lot")
  expect tab.value("Farm") == "" and tab.texts(css(".lot h2")) == ["El Roble"]
}

test "an amount that's typed is set aside to be read if another tab changes what it's counted in" {
  (entry, change, relabeled) = each(
    (
      Entry { button: "Add a lot", field: "Freight, USD per kg", typed: "2.75" },
      Entry { button: "Rates", field: "Your own currency", typed: "Japanese yen" },
      "Freight, JPY per kg",
    ),
    (
      Entry { button: "Offer to Las Nubes: none", field: "Your offer, GTQ", typed: "1975.25" },
      Entry { button: "Edit Las Nubes", field: "Per", typed: "kg" },
      "Your offer, GTQ",
    ),
  )

  tab = begun(entry)
  begun(change).click("Save")
  expect tab.value(relabeled) == ""
  tab.click("Cancel")
  expect tab.is_visible(entry.typed)
}

test "two half-filled forms each say whose they are, and one is finished without the other" {
  tab = open_tab("/")
  tab.click("Offer to El Mirador: none")
  tab.type("Your offer, USD", "5.90")
  tab.reload()
  tab.click("Edit Los Pinos")
  tab.type("Price", "8000")
  tab.reload()
  expect listed(tab) == ["Details of Los Pinos", "Your offer to El Mirador"]

  tab.click("Continue: Your offer to El Mirador")
  expect tab.value("Your offer, USD") == "5.90"
  tab.click("Save")
  expect tab.is_visible("Offer to El Mirador: $5.90") and listed(tab) == ["Details of Los Pinos"]
  expect tab.texts(css(".asking"))[2] == "Asks L8,400 · L1,022.92 over"
}

test "every form is listed by what it's for, and one tap brings it back, in this tab or another" {
  set_time_limit(120s)
  at = each(0..entries.size)
  (entry, title) = (entries[at], titles[at])
  var tab = begun(entry)
  if each(true, false) { tab.reload() } else { tab = open_tab("/") }
  expect tab.texts(css(".draft :is(h2, dt, dd)")) == [title, entry.field, entry.typed]
  tab.click("Continue: {title}")
  expect tab.value(entry.field) == entry.typed

  tab.reload()
  tab.click("Discard: {title}")
  expect tab.count(css(".draft")) == 0
  tab.click(entry.button)
  expect tab.value(entry.field) != entry.typed
}

const an_offer = Entry {
  button: "Offer to El Mirador: none",
  field: "Your offer, USD",
  typed: "5.90",
}

fn expect_only_to_read(tab: BrowserTab, entry: Entry) {
  expect tab.texts(css(".draft :is(h2, p, dt, dd, button)"))
    == ["You typed this earlier, and it hasn't been saved.", entry.field, entry.typed, "Discard"]
}

test "an offer that was typed in other terms can be read and discarded, but not continued" {
  tab = begun(an_offer)
  tab.reload()
  tab.click("Edit El Mirador")
  tab.type("Per", "kg")
  tab.click("Save")
  tab.click(an_offer.button)
  expect tab.value(an_offer.field) == ""
  tab.click("Cancel")
  expect_only_to_read(tab, an_offer)
  tab.click("Discard")
  expect tab.count(css(".draft")) == 0
}

test "a form can't be continued while its lot is gone" {
  tab = begun(an_offer)
  tab.reload()
  tab.click("Clear samples")
  tab.click("Try four sample lots")
  expect_only_to_read(tab, an_offer)
  tab.click("Undo")
  tab.click("Continue: Your offer to El Mirador")
  expect tab.value(an_offer.field) == "5.90"
}

test "if several tabs have begun one form, Continue opens the one that she chose" {
  set_time_limit(120s)
  others = ["5.70", "5.80", "5.90"].map(typed => begun(Entry { ..an_offer, typed }))
  if each(true, false) {
    for other in others { other.close() }
  }

  tab = open_tab("/")
  chosen = ".draft:nth-of-type({each(1, 2, 3)})"
  typed = tab.texts(css("{chosen} dd"))
  tab.click(css("{chosen} .primary"))
  expect [tab.value(an_offer.field)] == typed
}

test "a form that's continued in a second tab stays there" {
  first = begun(an_offer)
  first.reload()
  first.click("Continue: Your offer to El Mirador")
  second = open_tab("/")
  second.click("Continue: Your offer to El Mirador")
  wait(5s)
  expect second.value(an_offer.field) == "5.90" and first.value(an_offer.field) == ""
  second.click("Save")
  expect first.texts(css(".offer")) == ["$5.90"] and first.count(css(".draft dd")) == 0
}

test "a field that she has only cleared is continued from another tab too" {
  _ = begun(Entry { button: "Taste of Las Nubes: 83.00", field: "Cupping score", typed: "" })
  tab = open_tab("/")
  tab.click("Continue: Taste of Las Nubes")
  expect tab.value("Cupping score") == ""
}

const to_yen = Entry { button: "Rates", field: "Your own currency", typed: "Japanese yen" }

test "an estimate that was typed in dollars doesn't come back as yen" {
  tab = begun(Entry { button: "Estimates", field: "Freight, USD per kg", typed: "2.75" })
  tab.reload()
  begun(to_yen).click("Save")
  tab.click("Estimates")
  expect tab.value("Freight, JPY per kg") == "210.00"
}

test "no amount can be continued once its currency or terms have changed" {
  set_time_limit(120s)
  price = Entry { button: "Edit El Mirador", field: "Price", typed: "6.10" }
  in_euros = Entry { ..price, field: "In", typed: "Euros" }
  as_cherry = Entry { ..price, field: "Of", typed: "cherry" }
  (entry, change) = each(
    (price, Entry { ..price, field: "Per", typed: "kg" }),
    (price, in_euros),
    (price, as_cherry),
    (an_offer, in_euros),
    (an_offer, as_cherry),
    (Entry { ..price, field: "Freight, USD per kg" }, to_yen),
    (Entry { button: "Estimates", field: "A dear bag, USD", typed: "12" }, to_yen),
    (Entry { button: "Your order", field: "Budget, USD", typed: "9500" }, to_yen),
  )

  tab = begun(entry)
  begun(change).click("Save")
  tab.reload()
  expect_only_to_read(tab, entry)
}

fn labels(tab: BrowserTab, control: Str) -> List<Text> {
  tab.texts(css("dialog label:has({control})"))
}

// Changes every control that the open form has, whatever they are.
fn change_everything(tab: BrowserTab) {
  numbers = labels(tab, "[inputmode]")
  dates = labels(tab, "[type=date]")
  texts = labels(tab, "input:not([inputmode], [type])")
  boxes = labels(tab, "[type=checkbox]")
  lists = labels(tab, "select")
  expect (numbers + dates + texts + boxes + lists).size
    == tab.count(css("dialog :is(input, select, textarea)"))

  for label in numbers {
    tab.type(label, ((tab.value(label).to_float() else 61.0) + 1.0).to_fixed(0))
  }

  for label in dates { tab.type(label, "2027-07-01") }
  for label in texts { tab.type(label, "Rosa Pop") }
  for label in boxes { tab.click(label) }

  // A list's label ends in what it has chosen.
  chosen = tab.texts(css("dialog select"))
  for at, choice in tab.texts(css("dialog option:nth-child(3)")) {
    tab.type((lists[at].strip_suffix(chosen[at]) else lists[at]).trim(), choice)
  }
}

test "whatever a form holds, it saves the same after a reload as it would have without" {
  set_time_limit(5m)
  at = each(0..entries.size)
  var saved = List<Trip>()
  for is_reloaded in [false, true] {
    tab = open_tab("/", browser: "tablet {is_reloaded}")
    tab.click(entries[at].button)
    change_everything(tab)
    if is_reloaded {
      tab.reload()
      tab.click("Continue: {titles[at]}")
    }

    tab.click("Save")
    expect tab.count(css("dialog")) == 0
    saved.push(saved_trip(tab))
  }

  expect saved[0] == saved[1]
}
