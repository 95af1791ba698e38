import test_tabs { css, open_tab, wait }
import unicode
import ../helpers { add_green_lot, enter, marked_as_samples, open_with, samples_notice, saved_trip }
import ../rules/fixtures { lot_of }
import ../rules/lot { Lot }

with test_tabs

test "cleared samples stay away until they're asked for" {
  tab = open_tab("/")
  tab.click("Clear samples")
  tab.reload()
  expect tab.is_visible("What have you been offered?") and tab.count(css(".lot")) == 0
  tab.click("Try four sample lots")
  expect tab.count(css(".lot")) == 4
}

test "a sample that she has renamed isn't cleared with the rest" {
  tab = open_tab("/")
  enter(tab, "Edit Las Nubes", [("Farm", "El Roble")])
  tab.click("Clear samples")
  expect tab.texts(css(".lot h2")) == ["El Roble"] and not tab.is_visible("Clear samples")
  tab.click("Undo")
  expect tab.count(css(".lot")) == 4
}

test "however alike two lots are, each has a name of its own wherever it's mentioned" {
  set_time_limit(120s)
  first = Lot { ..lot_of(1, 10, none), farm: "El Roble", coffee: each("", "Washed") }
  second = Lot {
    ..lot_of(2, 11, none),
    farm: each("El Roble", "el roble ", "El Pino"),
    coffee: each("", "washed ", "Natural"),
  }

  tab = open_with([first, second])
  [one, other] = tab.texts(css(".lot h2")) else panic("there should be two lots")
  expect unicode.name_key(one) != unicode.name_key(other)
  expect tab.texts(css(".farm")) == [one, other]
  expect tab.texts(css("tbody td:first-child")) == [one, other]
  expect tab.texts(css(".errand b")) == ["Cup {one}.", "Cup {other}."]
  expect tab.texts(css(".verdict > *"))
    == ["{one} comes first", "$10.00 a bag, and 2.0 points ahead of {other}."]
  expect tab.is_visible("Show grower at {other}")
  for (button, title) in [
    ("Offer to {other}: none", "Your offer to {other}"),
    ("Taste of {other}: Could decide", "Taste of {other}"),
  ] {
    tab.click(button)
    expect tab.texts(css("dialog h2")) == [title]
    tab.click("Cancel")
  }

  tab.click("Edit {other}")
  expect tab.texts(css("dialog h2")) == [other]
  tab.click("Remove")
  expect tab.is_visible("Removed {other}.")
}

test "undoing Clear samples after asking for them again leaves one set, as she had it" {
  tab = open_tab("/")
  enter(tab, "Taste of Los Pinos: Could decide", [("Cupping score", "84")])
  tab.click("Clear samples")
  tab.click("Try four sample lots")
  tab.click("Undo")
  expect tab.texts(css(".lot h2")) == ["La Esperanza", "El Mirador", "Los Pinos", "Las Nubes"]
  expect tab.is_visible("Taste of Los Pinos: 84.00")
}

test "a sample that's put back replaces its twin, but never a lot that she has made her own" {
  (renamed, farm) = (each("Los Pinos", "Las Nubes"), each("El Roble", "La Esperanza"))
  tab = open_tab("/")
  tab.click("Clear samples")
  tab.click("Try four sample lots")
  enter(tab, "Edit {renamed}", [("Farm", farm)])
  tab.click("Undo")

  lots = saved_trip(tab).lots
  expect lots.filter(lot => not lot.is_sample).map(lot => lot.farm) == [farm]
  expect lots.filter(lot => lot.is_sample).map(lot => lot.id).sorted() == [1, 2, 3, 4]
}

test "samples are marked, and the notice is up in every tab for as long as they stand beside hers" {
  (tab, other) = (open_tab("/"), open_tab("/"))
  expect tab.texts(css(".lot .sample")) == ["Sample", "Sample", "Sample", "Sample"]
  expect not tab.is_visible(samples_notice)
  add_green_lot(tab, "El Roble", "4.50", "85")
  expect marked_as_samples(tab) == [] and not tab.is_visible(samples_notice)

  tab.click("Undo")
  expect tab.is_visible(samples_notice) and other.is_visible(samples_notice)
  tab.reload()
  wait(1m)
  expect marked_as_samples(tab) == ["La Esperanza", "El Mirador", "Los Pinos", "Las Nubes"]
  expect tab.texts(css(".alert, .verdict h2")) == [samples_notice, "La Esperanza comes first"]

  other.click("Clear samples")
  expect not tab.is_visible(samples_notice) and not other.is_visible(samples_notice)
}

test "a grower sees neither a sample's mark nor the notice about samples" {
  tab = open_with([lot_of(1, 10, 85), Lot { ..lot_of(2, 11, 85), is_sample: true }])
  expect marked_as_samples(tab) == ["Farm 2"] and tab.is_visible(samples_notice)
  tab.click("Show grower at Farm {each(1, 2)}")
  expect tab.is_visible("To be agreed") and not tab.screen().lower_ascii().contains("sample")
}

test "whichever lots are samples, just those are marked, and any mix with hers has the notice" {
  lots = [1, 2, 3].map(id => Lot { ..lot_of(id, 10, 85), is_sample: each(false, true) })
  made_up = lots.filter(lot => lot.is_sample).map(lot => Text(lot.farm))
  tab = open_with(lots)
  expect marked_as_samples(tab) == made_up
  expect tab.is_visible(samples_notice) == (0 < made_up.size < lots.size)
}

test "a sample with a new grower is her own, through adding a lot and clearing the samples" {
  tab = open_tab("/")
  enter(tab, "Edit La Esperanza", [("Grower", "Rosa Tzoc")])
  expect marked_as_samples(tab) == ["El Mirador", "Los Pinos", "Las Nubes"]
    and tab.is_visible(samples_notice)

  add_green_lot(tab, "El Roble", "4.50", "85")
  expect tab.count(css(".lot")) == 5
  tab.click("Clear samples")
  expect tab.texts(css(".lot h2, .most b")) == ["La Esperanza", "Q583.11", "El Roble", "$4.01"]
  expect tab.texts(css(".score")) == ["69.1", "65.6"]
}

test "trying a price, a reading or an offer on a sample leaves it a sample" {
  tab = open_tab("/")
  for (button, field, typed) in [
    ("Taste of Los Pinos: Could decide", "Cupping score", "87"),
    ("Edit Los Pinos", "Price", "8000"),
    ("Edit Los Pinos", "Process and variety", "Washed"),
    ("Offer to Los Pinos: none", "Your offer, HNL", "7000"),
  ] {
    enter(tab, button, [(field, typed)])
    expect marked_as_samples(tab) == ["Los Pinos", "La Esperanza", "El Mirador", "Las Nubes"]
  }
}
