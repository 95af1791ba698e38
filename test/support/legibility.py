"""What can be read and tapped in the sun, and a way to measure the page against that."""
import pathlib

# These are WCAG's strictest contrast for text, and its contrast for icons and edges.
TEXT_CONTRAST = 7
MARK_CONTRAST = 3

# White is 1.
PAPER_LUMINANCE = 0.85

# These are in CSS pixels. A ceiling of millions is meant to shrink, so as to stay on one line.
TEXT_SIZE = 16
HEADLINE_SIZE = 24
LONG_HEADLINE_SIZE = 20
THUMB_SIZE = 48

SCRIPT = (pathlib.Path(__file__).parent / "legibility.js").read_text()


def measure(tab):
    """Gives the background's luminance, and each text, mark and control that's drawn."""
    return tab.run(SCRIPT)
