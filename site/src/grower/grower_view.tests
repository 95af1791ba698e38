import test_tabs { BrowserTab, css, open_tab, wait }
import ../helpers { enter, go_back, offers_shown, order_2000_bags, remove, save_offers }

with test_tabs

const back = "Hold to go back"

fn showing_an_offer() -> BrowserTab {
  tab = open_tab("/")
  save_offers(tab, "Los Pinos", ["7000"])
  tab.click("Show grower at Los Pinos")
  tab
}

fn expect_only_the_offer(tab: BrowserTab) {
  expect tab.screen().lines() == [
    "at /",
    "Los Pinos Wilmer Díaz · Honey Pacas Our offer L7,000 per 46 kg quintal of parchment "
      + "Your price: L8,400 per 46 kg quintal of parchment",
    "[English, on] [Español] [Português] [Français]",
    "[Hold to go back]",
  ]
  expect tab.count(css(".lot, .toast, dialog")) == 0
}

test "a grower sees their lot and her offer, and nothing else at all" {
  expect_only_the_offer(showing_an_offer())
}

test "with no offer yet, no figure stands in for one" {
  tab = open_tab("/")
  tab.click("Show grower at La Esperanza")
  expect tab.texts(css("dd")) == ["To be agreed"]
}

test "a grower can read the slip in their language, which is kept for the next grower" {
  tab = showing_an_offer()
  tab.click("Español")
  tab.reload()
  expect tab.texts(css("dt, dd"))
    == ["Nuestra oferta", "L7 000", "por quintal de 46 kg de café pergamino"]
}

test "a reload or a new tab doesn't get behind the slip" {
  tab = showing_an_offer()
  tab.reload()
  expect_only_the_offer(tab)
  expect_only_the_offer(open_tab("/"))
}

test "a toast or a half-filled form about a rival is put away in every tab" {
  other = open_tab("/")
  remove(other, "Las Nubes")
  other.click("Edit El Mirador")
  other.type("Price", "6.2x")
  expect other.is_visible("Removed Las Nubes.")
  _ = showing_an_offer()
  expect_only_the_offer(other)
}

test "a tap, Escape or an interrupted hold doesn't leave the grower's screen" {
  tab = showing_an_offer()
  tab.double_click(back)
  tab.press("escape")
  for interruption in ["pointerup", "pointerleave", "pointercancel", "blur"] {
    tab.fire_event(back, "pointerdown")
    wait(1400ms)
    expect tab.count(css(".down")) == 1
    tab.fire_event(back, interruption)
    wait(5s)
    expect_only_the_offer(tab)
  }
}

test "holding the button leaves the grower's screen, by pointer or by key" {
  tab = showing_an_offer()
  tab.point_at(back, 10.0, 10.0)
  tab.pointer_down()
  wait(1600ms)
  tab.pointer_up()
  expect tab.is_visible("La Esperanza comes first")
  expect tab.texts(css(".beans")) == ["4 of 5", "4 of 5", "1 of 5", "1 of 5", "2 of 5"]

  tab.click("Show grower at Los Pinos")
  tab.press_in(back, "enter")
  wait(5s)
  expect_only_the_offer(tab)
  tab.key_down("space")
  wait(1600ms)
  expect tab.is_visible("La Esperanza comes first")
}

fn showing_an_order(offer: Str, they_have: Str) -> BrowserTab {
  tab = open_tab("/")
  order_2000_bags(tab, budget: "9500")
  enter(tab, "Edit La Esperanza", [("They have", they_have)])
  enter(tab, "Offer to La Esperanza: none", [("Your offer, GTQ", offer)])
  tab.click("Show grower at La Esperanza")
  tab
}

test "with bags and an offer, a grower sees the quantity and its total in their language" {
  tab = showing_an_order("500", "")
  for (language, deal) in [
    ("English", "Quantity | 104 quintals | Total | Q52,000"),
    ("Español", "Cantidad | 104 quintales | Total | Q52 000"),
    ("Português", "Quantidade | 104 quintais | Total | Q52 000"),
    ("Français", "Quantité | 104 quintaux | Total | Q52 000"),
  ] {
    tab.click(language)
    tab.reload()
    expect tab.texts(css(".deal :is(dt, dd)")).join(" | ") == deal
  }
}

test "a grower who has too little sees all that they have, and no sign of being ruled out" {
  expect showing_an_order("500", "90").screen().lines() == [
    "at /",
    "La Esperanza Marta Xol · Washed Bourbon Our offer Q500 per 100 lb quintal of cherry "
      + "Quantity 90 quintals Total Q45,000 Your price: Q520 per 100 lb quintal of cherry",
    "[English, on] [Español] [Português] [Français]",
    "[Hold to go back]",
  ]
}

test "with bags and no offer, a grower sees no quantity or total" {
  expect showing_an_order("", "90").texts(css("dd")) == ["To be agreed"]
}

test "a grower sees how far she has moved, and no other grower does" {
  tab = open_tab("/")
  save_offers(tab, "La Esperanza", ["480"])
  expect offers_shown(tab, "La Esperanza") == ["Q480"]
  save_offers(tab, "La Esperanza", ["500"])
  save_offers(tab, "Los Pinos", ["7000"])
  expect tab.texts(css(".score")) == ["69.1", "67.7", "65.5", "50.2"]
  expect offers_shown(tab, "Los Pinos") == ["L7,000"]

  tab.click("Show grower at La Esperanza")
  if each(true, false) { tab.reload() }
  for screen in [tab.screen(), open_tab("/").screen()] {
    expect screen.lines() == [
      "at /",
      "La Esperanza Marta Xol · Washed Bourbon Our offer Q500 per 100 lb quintal of cherry "
        + "Our earlier offer: Q480 Your price: Q520 per 100 lb quintal of cherry",
      "[English, on] [Español] [Português] [Français]",
      "[Hold to go back]",
    ]
  }
}

fn showing_a_second_offer() -> BrowserTab {
  tab = open_tab("/")
  order_2000_bags(tab)
  save_offers(tab, "Los Pinos", ["7000.50", "7200"])
  tab.click("Show grower at Los Pinos")
  tab
}

test "the earlier offer is in their language, and the total goes by the present one" {
  tab = showing_a_second_offer()
  expect tab.texts(css(".deal dd")) == ["23 quintals", "L165,600"]
  for (language, line) in [
    ("English", "Our earlier offer: L7,000.50"),
    ("Español", "Nuestra oferta anterior: L7 000.50"),
    ("Português", "Nossa oferta anterior: L7 000,50"),
    ("Français", "Notre offre précédente : L7 000,50"),
  ] {
    tab.click(language)
    expect tab.texts(css(".earlier")) == [line]
  }
}

test "with an earlier offer, all of the screen is in view on a tablet, in each language" {
  (width, height) = each((1180, 820), (820, 1180))
  tab = showing_a_second_offer()
  tab.resize(width, height)
  for language in Language.all {
    tab.click(language.label)
    expect tab.bounding_box(css("main")).height <= F64(height)
    expect not tab.overflows_horizontally(css("html"))
    for part in ["img", ".earlier", "footer"] {
      box = tab.bounding_box(css(part))
      expect 0.0 <= box.y and box.y + box.height <= F64(height)
    }
  }
}

test "a cooperative's long name and an offer of millions fit a tablet with its browser's bars" {
  set_time_limit(120s)
  tab = open_tab("/")
  order_2000_bags(tab)
  farm = "Asociación de Productores de Café de Planadas"
  enter(tab, "Add a lot", [
    ("Farm", farm),
    ("Grower", "María Fernanda Rodríguez Gutiérrez"),
    ("Process and variety", "Washed Caturra and Colombia"),
    ("Price", "2950000"),
    ("In", "Colombian pesos"),
    ("Per", "125 kg carga"),
    ("Of", "parchment"),
  ])

  // The toast about the samples could be in the way.
  wait(11s)
  save_offers(tab, farm, ["2750000", "2850000.50"])
  tab.click("Show grower at {farm}")
  expect tab.texts(css(".deal dd")) == ["9 cargas", "COP 25,650,004.50"]
  for (width, height) in [
    (1180, 820), (1133, 744), (1024, 694), (1280, 664), (960, 600), (600, 880),
  ] {
    tab.resize(width, height)
    for language in Language.all {
      tab.click(language.label)
      expect not tab.overflows_horizontally(css("html"))
      for box in tab.bounding_boxes(css("main, main *")) {
        expect 0.0 <= box.y and box.y + box.height <= F64(height)
      }
    }
  }
}

test "even the longest earlier offer makes a slip no taller on a tablet" {
  (width, height) = each((1180, 820), (820, 1180), (1024, 768))
  tab = open_tab("/")
  tab.resize(width, height)
  enter(tab, "Edit Los Pinos", [("In", "Colombian pesos")])
  var heights = List<F64>()
  for amount in ["99999999.98", "99999999.99"] {
    save_offers(tab, "Los Pinos", [amount])
    tab.click("Show grower at Los Pinos")
    tab.click("Français")
    expect tab.count(css(".earlier")) == heights.size
    (top, bottom) = (tab.bounding_box(css("img")), tab.bounding_box(css("article > :last-child")))
    heights.push(bottom.y + bottom.height - top.y)
    go_back(tab)
  }

  expect heights[1] <= heights[0]
}

test "an earlier offer is left off for just as long as it's her ceiling" {
  tab = open_tab("/")
  save_offers(tab, "El Mirador", ["6.05", "6"])
  expect offers_shown(tab, "El Mirador") == ["$6"]
  remove(tab, "La Esperanza")
  expect offers_shown(tab, "El Mirador") == ["$6", "$6.05"]
}

test "an earlier offer is left off once her budget makes it her ceiling" {
  tab = open_tab("/")
  save_offers(tab, "La Esperanza", ["554.92", "500"])
  expect offers_shown(tab, "La Esperanza") == ["Q500", "Q554.92"]
  order_2000_bags(tab, budget: "9500")
  expect offers_shown(tab, "La Esperanza") == ["Q500"]
}

test "an earlier offer that's their own price is no secret, even at her ceiling" {
  tab = open_tab("/")
  save_offers(tab, "El Mirador", ["6.05", "6"])
  enter(tab, "Edit El Mirador", [("Price", "6.05")])
  expect tab.texts(css(".first .most b")) == ["$6.05"]
  expect offers_shown(tab, "El Mirador") == ["$6", "$6.05"]
}

test "a slip with no offer is in their language, and its figure doesn't break between the digits" {
  tab = open_tab("/")
  enter(tab, "Add a lot", [
    ("Farm", "El Paraíso"),
    ("Price", "52000.50"),
    ("In", "Colombian pesos"),
    ("Per", "12.5 kg arroba"),
    ("Of", "cherry"),
  ])

  tab.click("Show grower at El Paraíso")
  for (language, heading, offer, price) in [
    (
      "Español",
      "Nuestra oferta",
      "Por acordar",
      "Su precio: COP 52 000.50 por arroba de 12.5 kg de café cereza",
    ),
    (
      "Português",
      "Nossa oferta",
      "A combinar",
      "Seu preço: COP 52 000,50 por arroba de 12,5 kg de café cereja",
    ),
    (
      "Français",
      "Notre offre",
      "À convenir",
      "Votre prix : COP 52 000,50 par arroba de 12,5 kg de cerises de café",
    ),
  ] {
    tab.click(language)
    expect tab.texts(css("dt, dd, article > :last-child")) == [heading, offer, price]
  }

  // A tab's texts have plain spaces, whichever kind is drawn.
  expect Language.es.amount(52_000.50, :cop) == "COP 52\u{a0}000.50"
  expect Language.pt.amount(52_000.50, :cop) == "COP 52\u{a0}000,50"
  expect Language.fr.amount(52_000.50, :cop) == "COP 52\u{a0}000,50"
}
