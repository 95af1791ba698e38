#!/usr/bin/env python3
"""A tab that's left open across a release says that it isn't saving, and damages nothing."""
import pathlib
import shutil
import subprocess
import tempfile

from support.browser import SITE, Tab, chromium, serving

WARNING = "Your changes aren't saved."
STORED_TRIP = "Object.entries(localStorage).find(([key]) => key.endsWith('/coffee-lots'))[1]"


def build_newer_release(folder):
    """Its lots have one more field. Gives the built site."""
    shutil.copytree("site", folder / "site", ignore=shutil.ignore_patterns("tmp", "dist*"))
    shutil.copy("package.stet", folder)
    lot, last_field = folder / "site/src/rules/lot.stet", "  is_sample: Bool = false,\n"
    lot.write_text(lot.read_text().replace(last_field, last_field + "  altitude: Int = 1500,\n"))
    subprocess.run(["stet", "build", "--dev", "-o", folder / "built"], cwd=folder, check=True)
    return folder / "built"


with tempfile.TemporaryDirectory(ignore_cleanup_errors=True) as scratch:
    newer, host = build_newer_release(pathlib.Path(scratch, "newer")), f"{scratch}/host"
    shutil.copytree(SITE, host)
    with serving(host) as port, chromium(f"{scratch}/profile") as old:
        address = f"http://127.0.0.1:{port}/"
        old.visit(address)
        old.add_lot("El Roble")

        shutil.copytree(newer, host, dirs_exist_ok=True)
        new = Tab(old.connection)
        new.visit(address)
        new.add_lot("La Ceiba")
        saved = new.run(STORED_TRIP)
        assert "altitude" in saved, "The newer release didn't save the trip."

        old.call("Page.bringToFront")
        old.expect("La Ceiba")
        assert WARNING not in old.text(), "She has changed nothing yet."
        for farm in ["Santa Rosa", "El Pino", "La Loma"]:
            old.add_lot(farm)
            assert WARNING in old.text(), f"She isn't told that {farm} isn't saved."
            assert old.run(STORED_TRIP) == saved, "The old tab changed what the newer one saved."

        old.visit(address)
        old.expect("La Ceiba")
        old.add_lot("Santa Rosa")
        assert WARNING not in old.text(), "A reload didn't get it saving again."

print("An old tab warns her, and leaves a newer release's trip alone.")
