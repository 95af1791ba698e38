#!/usr/bin/env python3
"""The grower's screen fits any window from 960 by 600, or 600 by 880 upright, in each language."""
import itertools
import json
import random
import sys
import tempfile

from support.browser import SITE, chromium, serving
from support.legibility import HEADLINE_SIZE, TEXT_SIZE, THUMB_SIZE, measure

LANGUAGES = ["English", "Español", "Português", "Français"]
WORDS = """Asociación Cooperativa Multiactiva Agroindustrial Washed Maragogype Women Mwangi Hambela
    Huehuetenango Guadalupe Montenegro Mohammed Anaerobic Wamuguma María Café de la y""".split()

# A tablet has fonts of its own, so each slip is also tried in these, which are very wide.
WIDE_FONTS = "--font-heading: DejaVu Serif, serif; --font-sans: Verdana, DejaVu Sans, sans-serif"

dice = random.Random(1)
WINDOWS = [
    *itertools.product([960, 1100, 1400, 2560], [600, 664, 744, 820, 880, 1440]),
    *itertools.product([600, 680, 768, 860, 959], [880, 1024, 1400]),
]

# Gives what sticks out of the window, is cut short, or lies over something else.
MISFITS = """(() => {
    const page = document.documentElement, found = [];
    if (page.scrollHeight > innerHeight || page.scrollWidth > innerWidth) found.push('it scrolls');

    for (const it of document.querySelectorAll('main, main *')) {
        const { top, bottom, left, right } = it.getBoundingClientRect();
        if (top < 0 || left < 0 || bottom > innerHeight + 0.5 || right > innerWidth + 0.5)
            found.push(`a ${it.localName} is out of view`);
        if (getComputedStyle(it).overflow != 'visible' && it.scrollWidth > it.clientWidth)
            found.push(`a ${it.localName} is cut short`);
    }

    const rows = [...document.querySelectorAll('article > *, footer')]
        .map(it => it.getBoundingClientRect());
    if (rows.slice(1).some((row, at) => row.top < rows[at].bottom - 0.5)) found.push('rows overlap');
    return found;
})()"""


def name_of(length):
    while True:
        name = " ".join(dice.choices(WORDS, k=dice.randint(3, 8)))
        if len(name) == length:
            return name


def slips():
    """Each has names as long as the limit, and the last has the longest figures there can be."""
    for case, currency, unit, stage, amount, quantity in [
        (str, "usd", "lb", "green", 4.25, 1764),
        (str.upper, "cop", "carga_125_kg", "parchment", 2_850_000.50, 9),
        (str, "mxn", "quintal_100_lb", "cherry", 99_999_999.99, 4_409_246),
        (str.upper, "rwf", "arroba_12_5_kg", "parchment", 99_999_999.99, 499_999_999),
    ]:
        terms = {"currency": currency, "unit": unit, "stage": stage}
        yield {
            "farm": case(name_of(50)),
            "grower": case(name_of(40)),
            "coffee": case(name_of(40)),
            "asking": {"amount": amount, "terms": terms},
            "offer": amount,
            "earlier_offer": amount,
            "quantity": quantity,
        }


def show(tab, slip):
    tab.run(f"""{{
        const key = Object.keys(localStorage).find(it => it.endsWith('/coffee-lots'));
        const trip = {{ ...JSON.parse(localStorage[key]), shown: {json.dumps(slip)} }};
        localStorage[key] = JSON.stringify(trip);
    }}""")
    tab.visit(tab.run("location.href"))
    tab.expect(slip["farm"])


def least_size(text):
    """In these windows, even an offer of millions has room to be a full headline."""
    return HEADLINE_SIZE if text["isHeadline"] else TEXT_SIZE


def faults(tab):
    for (width, height), fonts in itertools.product(WINDOWS, ["", WIDE_FONTS]):
        tab.run(f"document.documentElement.style = {json.dumps(fonts)}")
        size = {"width": width, "height": height, "deviceScaleFactor": 1}
        tab.call("Emulation.setDeviceMetricsOverride", **size, mobile=False)
        for language in LANGUAGES:
            tab.click(language)
            for misfit in tab.run(MISFITS):
                yield f"{width} by {height}: {misfit}"

        found = measure(tab)
        if any(text["size"] < least_size(text) for text in found["texts"]):
            yield f"{width} by {height}: some type is too small"
        if any(round(control["size"]) < THUMB_SIZE for control in found["controls"]):
            yield f"{width} by {height}: a button is too small"


found = []
with tempfile.TemporaryDirectory(ignore_cleanup_errors=True) as profile:
    with serving(SITE) as port, chromium(profile) as tab:
        tab.visit(f"http://127.0.0.1:{port}/")
        tab.click("Taste matters more")
        for slip in slips():
            show(tab, slip)
            found += [f"{slip['farm']}, at {fault}" for fault in dict.fromkeys(faults(tab))]

        # The line about a failed save has to fit too.
        tab.run("localStorage.removeItem('coffee-lots-language')")
        tab.fill_storage()
        tab.click("Español")
        tab.expect("couldn't be saved")
        found += [f"With a warning, at {fault}" for fault in dict.fromkeys(faults(tab))]

if found:
    sys.exit("\n".join(found))
print(f"The grower's screen fits all {len(WINDOWS)} windows.")
