import test_tabs { css, open_tab }
import ./helpers { enter, expect_four_ceilings_in_view, open_with }
import ./rules/costing { Estimates }
import ./rules/fixtures { lot_of, ordering, plain }
import ./rules/lot { Cup, Lot, Readings }
import ./rules/money { Exchange, ExchangeRate, max_amount }
import ./rules/order { Order }
import ./rules/price { Terms }
import ./rules/scoring { Yardstick }

with test_tabs

test "both screens fit a phone and a tablet, and the controls are as big as a thumb" {
  tab = open_tab("/")
  tab.resize(each(360, 820, 1180), 820)
  expect not tab.overflows_horizontally(css("html"))
  for control in [
    "Rates",
    "Cost matters less",
    "Edit La Esperanza",
    "Taste of La Esperanza: 86.50",
    "Show grower at La Esperanza",
  ] {
    box = tab.bounding_box(control)
    expect box.width >= 48.0 and box.height >= 48.0
  }

  tab.click("Show grower at La Esperanza")
  expect not tab.overflows_horizontally(css("html"))
}

test "random taps and typing never make the page panic" {
  set_time_limit(120s)
  open_tab("/").run_random_steps(120)
}

test "any lots at all can be drawn, by any yardstick" (one: Lot, other: Lot, yardstick: Yardstick) {
  tab = open_with([one, other], yardstick: yardstick)
  expect tab.count(css(".most")) == 2 and tab.count(css(".score")) == 2
}

test "the dearest lot that can be entered is still drawn" {
  var yardstick = plain
  yardstick.estimates = Estimates {
    exchange: Exchange {
      home: :idr,
      rates: [
        ExchangeRate { currency: :idr, per_dollar: 100_000 },
        ExchangeRate { currency: :gbp, per_dollar: 0.01 },
      ],
    },
    cherry_yield: 5,
    roast_loss: 50,
    bag_grams: 5000,
    cherry_milling: 0,
    freight: 0,
    bagging: 0,
  }

  yardstick.scales.dear_bag = 5.01
  var dearest = lot_of(1, max_amount, none)
  dearest.asking.terms = Terms { currency: :gbp, unit: :lb, stage: :cherry }
  tab = open_with([dearest], yardstick: yardstick)
  expect tab.has_text(css(".verdict"), "Rp 440,924,524,369,755,161.45 a bag")
  expect tab.count(css(".dot")) == 1

  enter(tab, "Your order", [("Bags needed", "1000000"), ("Budget, IDR", "92233720368547758.07")])
  expect tab.texts(css(".purchase dd"))
    == ["440,924,525 lb", "£44,092,452,500,000,000", "Rp 440,924,525,000,000,000,000,000"]
  expect tab.texts(css(".most b")) == ["£20.91"]
  enter(tab, "Offer to Farm 1: none", [("Your offer, GBP", "100000000")])
  tab.click("Show grower at Farm 1")
  expect tab.texts(css(".deal dd")) == ["440,924,525 lb", "£44,092,452,500,000,000"]
}

test "the page says so if it can't read what was saved" {
  tab = open_tab("/")
  expect tab.count(css(".alert")) == 0
  tab.store(:unsent, "coffee-lots", "not a trip")
  expect tab.has_text(css(".alert"), "couldn't be read")
}

test "a full disk doesn't stop the rivals from being hidden" {
  tab = open_tab("/")
  tab.set_storage_full(true)
  tab.click("Show grower at Los Pinos")
  expect tab.is_visible("To be agreed") and tab.count(css(".lot")) == 0
}

test "the first four ceilings are in view, whatever the number of lots and the advice" {
  set_time_limit(5m)
  count = each(6, 7, 13, 60)
  (leaders_cup, rivals_cup, advice) = each(
    (Cup(90), Cup(80), "No missing measurement"),
    (Cup(88), Cup(90), "several together"),
    (Cup(84), Cup(87), "All of them are marked"),
  )

  // Each name only just fits its card, and millions of pesos take the most lines.
  lots = List.filled_by(count, i => {
    var lot = lot_of(0, 4_000_000, leaders_cup)
    if i > 0 { lot.readings = Readings { cup: rivals_cup } }
    lot.asking.terms = Terms { currency: :cop, unit: :carga_125_kg, stage: :parchment }
    Lot { ..lot, farm: "Buena Vista {i + 10}", grower: "Ana Portillo", coffee: "Natural Pacamara" }
  })

  tab = open_with(lots)
  expect tab.has_text(css(".advice"), advice)
  expect_four_ceilings_in_view(tab)
}

test "the first four ceilings are in view when the budget sets them, and lots are ruled out" {
  set_time_limit(5m)
  (count, within_budget) = each((6, 0), (6, 1), (6, 3), (7, 1), (60, 2), (60, 60))
  lots = List.filled_by(count, i => {
    var lot = lot_of(0, if i < within_budget { 4_000_000 } else { 6_000_000 }, none)
    lot.readings = Readings {
      cup: if i == 0 { 90 } else { 84 },
      moisture: if i == 0 { 10.5 } else { none },
    }

    lot.asking.terms = Terms { currency: :cop, unit: :carga_125_kg, stage: :parchment }
    lot.is_sample = true
    Lot { ..lot, farm: "Buena Vista {i + 10}", grower: "Ana Portillo", coffee: "Natural Pacamara" }
  })

  tab = open_with(lots, yardstick: ordering(Order {
    bags: 2000,
    budget: 23_000,
    highest_moisture: 12,
  }))

  expect tab.count(css(".reasons")) == count - within_budget
  expect tab.count(css(".lot:first-child .capped")) == 1
  expect tab.is_visible(css(".first .sure")) == (within_budget > 1)
  expect_four_ceilings_in_view(tab)
}
