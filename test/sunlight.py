#!/usr/bin/env python3
"""Every screen and form can be read in the sun, and looks just the same in dark mode."""
import sys
import tempfile

from support.browser import SITE, Tab, chromium, serving
from support.legibility import (
    HEADLINE_SIZE, LONG_HEADLINE_SIZE, MARK_CONTRAST, PAPER_LUMINANCE, TEXT_CONTRAST, TEXT_SIZE,
    THUMB_SIZE, measure,
)

DEVICES = {"tablet": (1180, 820), "upright tablet": (820, 1180), "phone": (360, 800)}


def tour(tab):
    """Goes through the page, and names each screen as it gets there."""
    yield "the comparison"

    for button, title in [
        ("Estimates", "Your estimates"),
        ("Rates", "Exchange rates"),
        ("Edit Los Pinos", "What they ask"),
        ("Arrival of El Mirador", "Reaches your roastery"),
        ("Blend fit of El Mirador", "Fit with your blend"),
    ]:
        tab.click(button)
        tab.expect(title)
        yield button
        tab.click("Cancel")

    tab.click("Add a lot")
    tab.click("Save")
    tab.expect("Enter the farm's name.")
    yield "a form with mistakes"
    tab.type("Farm", "El Roble")
    tab.visit(tab.run("location.href"))
    tab.expect("El Roble")
    yield "an unsaved draft"
    tab.click("Add a lot")
    tab.wait_for(f"{tab.field('Farm')}.value == 'El Roble'")
    yield "a draft that has been brought back"
    tab.click("Cancel")

    tab.click("Edit Los Pinos")
    tab.type("Yield as green, %", "70")
    tab.choose("Of", "cherry")
    tab.expect("The yield was emptied")
    yield "a yield that has been emptied"
    tab.click("Cancel")

    tab.click("Offer to Los Pinos")
    tab.expect("Your offer, HNL")
    yield "a blank offer"
    tab.type("Your offer, HNL", "7000")
    tab.expect("would come first")
    yield "an offer"
    tab.click("Save")

    for farm, offer in [("Los Pinos", "L7,000"), ("Las Nubes", "To be agreed")]:
        tab.click(f"Show grower at {farm}")
        tab.expect(f"Our offer\n{offer}")
        yield f"the slip for {farm}"
        tab.hold("Hold to go back")
        tab.expect("comes first")

    yield from tour_with_an_order(tab)

    tab.click("Edit Los Pinos")
    tab.type("Price", "2925000")
    tab.choose("In", "cop")
    tab.choose("Per", "carga_125_kg")
    tab.click("Save")
    tab.expect("Asks COP 2,925,000")
    tab.click("Edit Las Nubes")
    tab.click("Remove")
    tab.expect("Removed Las Nubes.")
    yield "a toast, and a ceiling of millions"

    tab.click("Edit El Mirador")
    tab.type("Farm", "El Roble")
    tab.click("Save")
    tab.expect("Made-up sample lots are counting against yours.")
    yield "samples beside a lot of her own"
    tab.click("Edit El Roble")
    tab.click("Remove")

    tab.click("Clear samples")
    tab.expect("What have you been offered?")
    yield "the empty page"

    for number in range(1, 8):
        tab.add_lot(f"Farm {number}")
    tab.expect("Show 2 more lots")
    yield "a chart of the leading lots"

    yield from tour_of_notices(tab)


def tour_with_an_order(tab):
    tab.click("Your order")
    tab.type("Budget, USD", "9500")
    tab.click("Save")
    tab.expect("A budget needs a number of bags.")
    yield "her order, with a mistake"
    tab.type("Bags needed", "2000")
    tab.type("Highest moisture, %", "12")
    tab.click("Save")
    tab.expect("Set by your budget")
    tab.expect("Out at any price")
    yield "lots that are ruled out"

    tab.click("Offer to La Esperanza")
    tab.type("Your offer, GTQ", "560")
    tab.expect("would be ruled out")
    yield "an offer that's over budget"
    tab.click("Save")
    tab.click("Show grower at La Esperanza")
    tab.expect("Total\nQ58,240")
    yield "a slip with a quantity"
    tab.hold("Hold to go back")

    tab.click("Offer to La Esperanza")
    tab.type("Your offer, GTQ", "550")
    tab.click("Save")
    tab.click("Show grower at La Esperanza")
    tab.expect("Our earlier offer: Q560")
    yield "a slip with an earlier offer"
    tab.hold("Hold to go back")
    tab.click("Offer to La Esperanza")
    tab.expect("Your earlier offer was Q560.")
    yield "an offer that has an earlier one"
    tab.click("Cancel")

    tab.click("Your order")
    tab.type("Budget, USD", "8000")
    tab.click("Save")
    tab.expect("No lot meets your order")
    yield "every lot ruled out"

    tab.click("Your order")
    for field in ["Bags needed", "Budget, USD", "Highest moisture, %"]:
        tab.type(field, "")
    tab.click("Save")
    tab.expect("La Esperanza comes first")


def tour_of_notices(tab):
    other = Tab(tab.connection)
    other.visit(tab.run("location.href"))
    for each, amount in [(tab, "4"), (other, "4.10")]:
        each.call("Page.bringToFront")
        each.click("Offer to Farm 1")
        each.type("Your offer, USD", amount)
    other.click("Save")
    tab.call("Page.bringToFront")
    tab.expect("4.10")
    tab.click("Save")
    tab.expect("That wasn't saved")
    yield "a question about another tab's change"
    tab.click("Cancel")

    tab.fill_storage()
    tab.click("Offer to Farm 2")
    tab.type("Your offer, USD", "4")
    tab.expect("can't store all of your changes")
    yield "a form that can't be kept"
    tab.hover("Dismiss")
    yield "a notice's button under the pointer"
    tab.click("Save")
    tab.expect("Your changes")
    yield "changes that aren't saved"
    tab.click("Show grower at Farm 2")
    tab.expect("couldn't be saved")
    yield "a slip that isn't saved"


def settle(tab):
    tab.run("""(async () => {
        document.getAnimations().forEach(it => it.finish());
        await Promise.all([...document.images].map(it => it.decode()));
        await new Promise(done => requestAnimationFrame(() => requestAnimationFrame(done)));
    })()""")


def set_mode(tab, scheme, is_forced=False):
    features = [{"name": "prefers-color-scheme", "value": scheme}]
    tab.call("Emulation.setEmulatedMedia", features=features)
    tab.call("Emulation.setAutoDarkModeOverride", enabled=is_forced)
    settle(tab)


def least_size(text):
    if not text["isHeadline"]:
        return TEXT_SIZE
    return LONG_HEADLINE_SIZE if text["name"].count(",") >= 2 else HEADLINE_SIZE


def hard_to_read(tab):
    found = measure(tab)
    assert found["texts"] and found["controls"], "Nothing was measured."
    if found["paper"] < PAPER_LUMINANCE:
        yield f"its background has a luminance of {found['paper']:.2f}"
    for text in found["texts"]:
        if text["contrast"] < TEXT_CONTRAST:
            yield f"“{text['name']}” has a contrast of {text['contrast']:.1f}"
        if text["size"] < least_size(text):
            yield f"“{text['name']}” is in {text['size']:.1f}px type"
    for mark in found["marks"]:
        if mark["contrast"] < MARK_CONTRAST:
            yield f"the shape of “{mark['name']}” has a contrast of {mark['contrast']:.1f}"
    for control in found["controls"]:
        if round(control["size"]) < THUMB_SIZE:
            yield f"“{control['name']}” is {control['size']:.0f}px across"

        # The tablet's own pickers aren't in a picture, and go by this.
        if "light" not in control["scheme"] or "dark" in control["scheme"]:
            yield f"“{control['name']}” has the color scheme {control['scheme']}"


def faults(tab):
    # A blinking caret would make two pictures differ. A reload shows it again.
    tab.run("document.documentElement.style.caretColor = 'transparent'")
    set_mode(tab, "light")
    yield from hard_to_read(tab)
    in_light = tab.picture()

    set_mode(tab, "dark")
    yield from hard_to_read(tab)
    if tab.picture() != in_light:
        yield "it changes in dark mode"

    # Chrome on Android can darken a page that has no dark colors of its own.
    set_mode(tab, "dark", is_forced=True)
    if tab.picture() != in_light:
        yield "it changes when the browser darkens pages"


found = []
with tempfile.TemporaryDirectory(ignore_cleanup_errors=True) as scratch, serving(SITE) as port:
    for device, (width, height) in DEVICES.items():
        with chromium(f"{scratch}/{device}") as tab:
            tab.emulate_touch_screen(width, height)

            # A toast that timed out would make two pictures differ.
            tab.stop_timers_longer_than(5000)
            tab.visit(f"http://127.0.0.1:{port}/")
            for screen in tour(tab):
                found += [f"{device}, {screen}: {fault}" for fault in dict.fromkeys(faults(tab))]

if found:
    sys.exit("\n".join(found))
print("Every screen can be read in the sun.")
