import test_tabs { BrowserTab, css, open_tab, wait }
import ../helpers { enter, go_back, saved_trip }
import ../rules/trip { Trip }
import ./half_filled { begun, every_form }

with test_tabs

test "every form keeps what's typed through a reload" {
  set_time_limit(120s)
  (_, entry) = each(every_form)
  tab = begun(entry)
  tab.reload()
  tab.click(entry.button)
  expect tab.value(entry.field) == entry.typed
}

test "every form forgets what's typed at Cancel or Escape" {
  set_time_limit(120s)
  (_, entry) = each(every_form)
  tab = begun(entry)
  if each(true, false) { tab.click("Cancel") } else { tab.press("escape") }
  tab.reload()
  tab.click(entry.button)
  expect tab.value(entry.field) != entry.typed
}

test "every form keeps what's typed while another tab shows a slip, and the grower sees none of it" {
  set_time_limit(120s)
  (_, entry) = each(every_form)
  tab = begun(entry)
  open_tab("/").click("Show grower at Los Pinos")
  untouched = open_tab("/", browser: "another tablet")
  untouched.click("Show grower at Los Pinos")
  if each(true, false) { tab.reload() }
  wait(5s)
  expect tab.texts(css("body")) == untouched.texts(css("body"))

  go_back(tab)
  if tab.count(css("dialog")) == 0 { tab.click(entry.button) }
  expect tab.value(entry.field) == entry.typed
}

test "a lot that has been added isn't offered again as a draft" {
  tab = open_tab("/")
  enter(tab, "Add a lot", [
    ("Farm", "El Roble"), ("Price", "9"), ("In", "Euros"), ("Per", "kg"), ("Of", "green"),
  ])

  if each(true, false) { tab.reload() }
  tab.click("Add a lot")
  expect tab.value("Farm") == "" and tab.texts(css(".lot h2")) == ["El Roble"]
}

fn labels(tab: BrowserTab, control: Str) -> List<Text> {
  tab.texts(css("dialog label:has({control})"))
}

// Changes every control that the open form has, whatever they are.
fn change_everything(tab: BrowserTab) {
  numbers = labels(tab, "[inputmode]")
  dates = labels(tab, "[type=date]")
  texts = labels(tab, "input:not([inputmode], [type])")
  boxes = labels(tab, "[type=checkbox]")
  lists = labels(tab, "select")
  expect (numbers + dates + texts + boxes + lists).size
    == tab.count(css("dialog :is(input, select, textarea)"))

  for label in numbers {
    tab.type(label, ((tab.value(label).to_float() else 61.0) + 1.0).to_fixed(0))
  }

  for label in dates { tab.type(label, "2027-07-01") }
  for label in texts { tab.type(label, "Rosa Pop") }
  for label in boxes { tab.click(label) }

  // A list's label ends in what it has chosen.
  chosen = tab.texts(css("dialog select"))
  for at, choice in tab.texts(css("dialog option:nth-child(3)")) {
    tab.type((lists[at].strip_suffix(chosen[at]) else lists[at]).trim(), choice)
  }
}

test "whatever a form holds, it saves the same after a reload as it would have without" {
  set_time_limit(5m)
  (title, entry) = each(every_form)
  var saved = List<Trip>()
  for is_reloaded in [false, true] {
    tab = open_tab("/", browser: "tablet {is_reloaded}")
    tab.click(entry.button)
    change_everything(tab)
    if is_reloaded {
      tab.reload()
      tab.click("Continue: {title}")
    }

    tab.click("Save")
    expect tab.count(css("dialog")) == 0
    saved.push(saved_trip(tab))
  }

  expect saved[0] == saved[1]
}
