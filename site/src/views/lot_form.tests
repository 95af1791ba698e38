import random
import test_tabs { BrowserTab, css, open_blank_tab, open_tab }
import ../helpers { enter, remove, saved_trip }
import ../rules/lot { Percent, Readings, Yield }
import ../rules/price { Stage, Terms }

with test_tabs

const samples: List<Text> = ["La Esperanza", "El Mirador", "Los Pinos", "Las Nubes"]

fn quote(tab: BrowserTab, price: Str, currency: Str, unit: Str, stage: Str) {
  tab.type("Price", price)
  tab.type("In", currency)
  tab.type("Per", unit)
  tab.type("Of", stage)
}

test "a new lot takes its place once, and the others keep their order and their scores" {
  tab = open_tab("/")
  tab.click("Add a lot")
  tab.type("Farm", "El Roble")
  quote(tab, "2925000", "Colombian pesos", "125 kg carga", "parchment")
  tab.type("Cupping score", "85")
  tab.double_click("Save")
  tab.click("Undo")
  tab.reload()
  expect tab.texts(css(".lot h2"))
    == ["La Esperanza", "El Mirador", "Los Pinos", "El Roble", "Las Nubes"]

  // A kilogram is $5.85 as parchment, $9.35 landed and $11 roasted.
  expect tab.texts(css(".fact:first-child b"))[3] == "$5.34"
  expect tab.texts(css(".score")) == ["69.1", "67.7", "65.5", "63.8", "50.2"]
}

test "the same offer scores the same in another unit and currency" {
  tab = open_tab("/")
  tab.click("Edit El Mirador")
  quote(tab, "4812.50", "Guatemalan quetzales", "100 lb quintal", "green")
  tab.click("Save")
  expect tab.texts(css(".lot .terms"))[1] == "per 100 lb quintal of green"
  expect tab.texts(css(".score")) == ["69.1", "67.7", "65.5", "50.2"]
}

test "a half-filled form says what it lacks, and is forgotten once it's closed" {
  tab = open_tab("/")
  enter(tab, "Add a lot", [("Farm", " "), ("Price", "0")])
  expect tab.is_visible("Enter the farm's name.")
  expect tab.is_visible("Enter a price from 0.01 to 100,000,000.")
  expect tab.count(css(".field-error")) == 5
  tab.press("escape")
  expect tab.texts(css(".lot h2")) == samples
  tab.click("Add a lot")
  expect tab.value("Price") == ""
}

test "a lot can have its own yield and freight, and a new stage clears the yield" {
  tab = open_tab("/")
  tab.click("Edit La Esperanza")
  quote(tab, "1.50", "US dollars", "kg", "cherry")
  tab.type("Yield as green, %", "25")
  tab.type("Freight, USD per kg", "9.90")
  tab.click("Save")
  expect tab.is_visible("$8.40")
  tab.click("Edit La Esperanza")
  expect tab.value("Yield as green, %") == "25.0"
  tab.type("Of", "parchment")
  expect tab.value("Yield as green, %") == ""
}

test "removing the winner moves the others' ceilings but not their order, and can be undone" {
  tab = open_tab("/")
  remove(tab, "La Esperanza")
  expect tab.texts(css(".lot h2")) == samples[1..]
  expect tab.texts(css(".most b"))[0] == "$6.55"
  tab.click("Undo")
  expect tab.texts(css(".lot h2")) == samples
}

test "a form closes if another tab removes its lot" {
  (editing_tab, removing_tab) = (open_tab("/"), open_tab("/"))
  editing_tab.click("Edit Las Nubes")
  remove(removing_tab, "Las Nubes")
  expect editing_tab.count(css("dialog")) == 0
  expect editing_tab.texts(css(".lot h2")) == samples[..3]
}

test "a half-entered lot outlasts a reload" {
  tab = open_tab("/")
  tab.click("Add a lot")
  tab.type("Farm", "El Roble")
  quote(tab, "2925000", "Colombian pesos", "125 kg carga", "parchment")
  tab.reload()
  tab.click("Add a lot")
  expect tab.value("Farm") == "El Roble"
  tab.click("Save")
  expect tab.texts(css(".lot h2")).has("El Roble") and tab.is_visible("$5.34")
}

test "what they have is a whole count of the lot's unit, and any other is refused beside the field" {
  (typed, message) = each(
    ("0", "Enter a whole number from 1 to 1,000,000."),
    ("2.5", "Enter a whole number."),
    ("1000001", "Enter a whole number from 1 to 1,000,000."),
  )

  tab = open_tab("/")
  enter(tab, "Edit Las Nubes", [("They have", typed)])
  expect tab.is_visible("Counted by the 69 kg sack. Blank means enough.")
  expect tab.texts(css("label:has(+ .field-error), .field-error")) == ["They have", message]
  expect tab.stored(:unsent, "coffee-lots") is none
}

const yield_field = "Yield as green, %"
const yield_note = css(".emptied-yield")

// She misses the stage of Santa Rosa, and only chooses it once the form has asked for it.
fn with_santa_rosa() -> BrowserTab {
  tab = open_tab("/")
  tab.click("Add a lot")
  tab.type("Farm", "Rival")
  quote(tab, "8800", "Honduran lempiras", "46 kg quintal", "parchment")
  tab.click("Save")
  enter(tab, "Add a lot", [
    ("Farm", "Santa Rosa"),
    ("Price", "8400"),
    ("In", "Honduran lempiras"),
    ("Per", "46 kg quintal"),
    (yield_field, "70"),
  ])

  expect tab.texts(css("label:has(+ .field-error) select")).size == 1
  tab.type("Of", "parchment")
  expect tab.value(yield_field) == "70" and tab.count(css(".field-error")) == 0
  tab.click("Save")
  tab
}

const santa_rosas_bag = css(".lot:nth-child(2) .fact:first-child b")

test "a new lot's first stage keeps its yield" {
  tab = with_santa_rosa()
  expect tab.texts(css(".lot h2")) == ["Rival", "Santa Rosa"]
  expect tab.texts(santa_rosas_bag) == ["$6.35"]
  expect tab.texts(css(".most b"))[1] == "L7,897.43"
}

test "a change of stage empties the yield and says so, and its own stage brings it back" {
  tab = with_santa_rosa()
  tab.click("Edit Santa Rosa")
  for wrong in ["cherry", "green"] {
    tab.type("Of", wrong)
    expect tab.texts(yield_note) == ["The yield was emptied, as 70.0 was for parchment."]
    tab.type("Of", "parchment")
    expect tab.value(yield_field) == "70.0" and not tab.has_text(yield_note, "emptied")
  }

  tab.click("Save")
  expect tab.texts(santa_rosas_bag) == ["$6.35"]

  tab.click("Edit Santa Rosa")
  tab.type("Of", "cherry")
  expect tab.value(yield_field) == ""
  tab.click("Save")
  expect tab.texts(santa_rosas_bag) == ["$19.13"]
}

// Each run chooses stages, types yields and reloads, in an order of its own.
test "her last yield stands just with its own stage, and she's told whenever it doesn't" {
  set_time_limit(5m)
  var dice = random.new(each(0..6))
  is_new = each(true, false)
  tab = open_tab("/")
  opener = if is_new { "Add a lot" } else { "Edit Los Pinos" }
  var stage: Stage? = none, own_stage: Stage? = none, last: Yield? = none
  if not is_new {
    enter(tab, opener, [(yield_field, "70")])
    (stage, own_stage, last) = (:parchment, :parchment, 70)
  }

  tab.click(opener)
  tab.type("Farm", "El Roble")
  for step in 0..12 {
    match dice.below(7) {
      0 => {
        tab.reload()
        tab.click(opener)
      }
      1 | 2 => if stage != :green {
        typed: Yield = Percent.units(500 + step)
        tab.type(yield_field, "{typed}")
        (own_stage, last) = (stage, typed)
      }
      else => {
        stage = Stage.all.get(dice.below(4))
        tab.type("Of", stage?.name else "")
        if own_stage is none and stage != :green { own_stage = stage }
      }
    }

    standing = if stage == own_stage { last } else { none }
    expect tab.has_text(css("dialog"), "The yield was emptied") == (standing != last)
    if stage != :green {
      expect tab.value(yield_field) == (standing.map(it => "{it}") else "")
    }
  }

  quote(tab, "8400", "Honduran lempiras", "46 kg quintal", stage?.name else "parchment")
  tab.click("Save")
  is_kept = (own_stage else stage else :parchment) == (stage else :parchment) and stage != :green
  expect saved_trip(tab).lots.filter(lot => lot.farm == "El Roble").map(lot => lot.milling_yield)
    == [if is_kept { last } else { none }]
}

test "a yield comes back as she typed it, whether or not it fits, in any browser's language" {
  (language, typed, saved) =
    each(("en", "7x", none), ("en", "200", none), ("fr", "70,5", some(Yield(70.5))))
  tab = open_blank_tab()
  tab.set_language(language)
  tab.visit("/")
  tab.click("Edit Los Pinos")
  tab.type(yield_field, typed)
  tab.type("Of", "green")
  tab.reload()
  tab.click("Continue: Details of Los Pinos")
  tab.type("Of", "parchment")
  expect tab.value(yield_field) == typed
  tab.click("Save")
  expect tab.count(css(".field-error")) == if saved is none { 1 } else { 0 }
  if saved is not none { expect saved_trip(tab).lots[1].milling_yield == saved }
}

test "a first stage of green empties the yield, until she chooses a stage that has one" {
  why: List<Text> = ["The yield was emptied, as green has none."]
  tab = open_tab("/")
  tab.click("Add a lot")
  tab.type("Farm", "Gatura")
  tab.type(yield_field, "15")
  quote(tab, "210", "Kenyan shillings", "kg", "green")
  expect tab.texts(yield_note) == why
  tab.reload()
  tab.click("Continue: A new lot")
  expect tab.texts(yield_note) == why

  tab.type("Of", "cherry")
  expect tab.value(yield_field) == "15" and not tab.has_text(yield_note, "emptied")
  tab.click("Save")
  expect tab.texts(css(".fact:first-child b")) == ["$6.91"]
}
