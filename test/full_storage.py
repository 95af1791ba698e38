#!/usr/bin/env python3
"""A reload doesn't get behind a grower's slip, even if the site's storage has no room for it."""
import tempfile

from support.browser import SITE, chromium, serving

# Any other page on the same site can use up its allowance.
FILL = """for (let size = 1 << 22, key = 0; size > 0; key++) {
    try { localStorage.setItem(key, 'x'.repeat(size)) } catch { size >>= 1 }
}"""

with tempfile.TemporaryDirectory(ignore_cleanup_errors=True) as profile:
    with serving(SITE) as port, chromium(profile) as tab:
        address = f"http://127.0.0.1:{port}/"
        tab.visit(address)
        tab.click("Taste matters more")
        tab.run(FILL)
        tab.click("Show grower at Los Pinos")
        tab.expect("couldn't be saved")

        tab.visit(address)
        assert "La Esperanza" not in tab.text(), "The grower can see a rival."
        tab.expect("Your price: L8,400")

        tab.hold("Hold to go back")
        tab.expect("La Esperanza")
        tab.visit(address)
        tab.expect("La Esperanza")

print("A slip outlasts a reload when the storage is full.")
