#!/usr/bin/env python3
"""After one visit, the built page opens and works with no server, even in a restarted browser."""
import shutil
import tempfile

from support.browser import SITE, chromium, serving


def visit_once(tab, address):
    tab.visit(address)
    tab.click("Taste of Los Pinos: Could decide")
    tab.type("Cupping score", "88")
    tab.click("Save")
    tab.expect("Los Pinos comes first")
    tab.wait_for(
        "navigator.serviceWorker.getRegistration().then(it => it?.active?.state == 'activated')"
    )


def make_an_offer(tab, address):
    tab.visit(address)
    tab.expect("Los Pinos comes first")
    tab.expect("From farm to bag")
    for button, title in [
        ("Estimates", "Your estimates"),
        ("Rates", "Exchange rates"),
        ("Add a lot", "A new lot"),
    ]:
        tab.click(button)
        tab.expect(title)
        tab.click("Cancel")

    tab.click("Offer to Los Pinos: none")
    tab.type("Your offer, HNL", "7000")
    tab.click("Save")
    tab.click("Show grower at Los Pinos")
    tab.expect("Our offer\nL7,000")

    # Her one visit never showed this picture.
    tab.wait_for("document.querySelector('img').complete")
    assert tab.run("document.querySelector('img').naturalWidth"), "The slip's picture is missing."


def find_the_offer(tab, address):
    tab.visit(address)
    tab.expect("Our offer\nL7,000")
    assert "La Esperanza" not in tab.text()


for folder in ["", "trips/coffee/"]:
    with tempfile.TemporaryDirectory(ignore_cleanup_errors=True) as scratch:
        host, profile = f"{scratch}/host", f"{scratch}/profile"
        shutil.copytree(SITE, f"{host}/{folder}")
        with serving(host) as port, chromium(profile) as tab:
            address = f"http://127.0.0.1:{port}/{folder}"
            visit_once(tab, address)

        # The server has gone.
        with chromium(profile) as tab:
            make_an_offer(tab, address)
        with chromium(profile) as tab:
            find_the_offer(tab, address)

        # Back in town, she still has what she entered at the farm.
        with serving(host, port), chromium(profile) as tab:
            find_the_offer(tab, address)

    print(f"It works without a signal at /{folder}")
