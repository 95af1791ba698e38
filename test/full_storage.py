#!/usr/bin/env python3
"""With the site's storage full, the warning is in view and covers nothing, and a slip stays up."""
import tempfile

from support.browser import SITE, chromium, serving

# Gives what's wrong with the warnings: that none is in view, or the controls that one covers.
# A control that scrolls is first brought to the top of the window, and then to the bottom.
FAULTS = """(() => {
    const warnings = [...document.querySelectorAll('[role=alert]')]
        .filter(it => it.innerText.includes('changes'));
    const isInView = it => {
        const { top, bottom, left, right } = it.getBoundingClientRect();
        return 0 <= top && bottom <= innerHeight && 0 <= left && right <= innerWidth
            && it.contains(document.elementFromPoint((left + right) / 2, (top + bottom) / 2));
    };
    const overlap = (a, b) =>
        a.left < b.right && b.left < a.right && a.top < b.bottom && b.top < a.bottom;
    const front = document.querySelector(':modal') ?? document.body;
    return [...front.querySelectorAll('button, input, select')]
        .filter(it => it.checkVisibility() && !it.closest('[role=alert]'))
        .flatMap(control => ['start', 'end'].map(block => {
            control.scrollIntoView({ block, behavior: 'instant' });
            const box = control.getBoundingClientRect();
            if (!warnings.some(isInView)) return 'no warning is in view';
            if (warnings.some(it => overlap(it.getBoundingClientRect(), box)))
                return `it covers ${control.ariaLabel ?? (control.labels[0] ?? control).innerText}`;
        }))
        .filter(Boolean);
})()"""


def check_warning(tab, screen):
    for size in [(1180, 820), (960, 600), (820, 1180), (600, 880), (360, 800)]:
        tab.emulate_touch_screen(*size)
        tab.run("document.getAnimations().forEach(it => it.finish())")
        faults = tab.run(FAULTS)
        assert not faults, f"On {screen}, at {size}: {sorted(set(faults))}"


with tempfile.TemporaryDirectory(ignore_cleanup_errors=True) as profile:
    with serving(SITE) as port, chromium(profile) as tab:
        address = f"http://127.0.0.1:{port}/"
        tab.visit(address)
        tab.click("Taste matters more")
        tab.fill_storage()
        tab.click("Edit La Esperanza")
        tab.type("Grower", "Marta Xol de Pop")
        tab.expect("can't store all of your changes")
        check_warning(tab, "a form")
        tab.click("Save")
        tab.expect("Your changes")
        check_warning(tab, "the comparison")

        tab.click("Show grower at Los Pinos")
        tab.click("Español")
        tab.expect("couldn't be saved")
        check_warning(tab, "the grower's screen")

        tab.visit(address)
        assert "La Esperanza" not in tab.text(), "The grower can see a rival."
        tab.expect("Your price: L8,400")

        tab.hold("Hold to go back")
        tab.expect("La Esperanza")
        tab.visit(address)
        tab.expect("La Esperanza")

print("With full storage, she's warned, and a slip outlasts a reload.")
